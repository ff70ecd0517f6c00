// Everything that the chart shows about a site.
import ./bearing { Bearing }
import ./fit { Fit }
import ./forecast { Forecast, Plan }
import ./ideal_turbine { Energy }
import ./least_squares { Equations }
import ./record { Record }
import ./rhythms { Dropped, Rhythm }
import ./speeds { Speed }
import ./streams { Streams, flood_side }
import ./trust

pub data Settings {
  rough_flood: Bearing?,
  slack_speed: Speed,
  plan: Plan? = none,
  keep: List<Text> = [],  // The names of the rhythms that have to be fitted.
}

pub data NotListed { name: Text }
pub data CannotKeep { lost: List<Dropped> }

// Other modules can't make or change one, so the claims of `Survey.new` hold of every chart.
pub type Survey {
  pub readonly settings: Settings,
  pub readonly fit: Fit,
  pub readonly floodward: Bearing,  // The end of the tide's axis that the flood goes toward.
  pub readonly streams: Streams,
  pub readonly heading: Bearing?,  // It goes by the forecast if there's one, or else by the energy.
  pub readonly energy: Energy,
  pub readonly forecast: Forecast?,
  pub readonly measured: Record,
}

// The claims repeat those of the parts, so that the rules hold of what the chart is given. Their
// groups are the rhythms, flood and ebb, the ideal turbine, the real one, and the whole survey.
pub fn Survey.new(take measured: Record, listed: [Rhythm], settings: Settings) -> Survey {
  // The rhythms. Two that are too close to separate are never both fitted, and the record is enough
  // for each that is, even without its strays.
  claim if succeeds {
    rhythms.are_separate(result.fit.fitted.map(one => one.rhythm), (old measured).length())
  }

  claim if succeeds { result.fit.is_supported_by(old measured) }

  // None is fitted if it's too close to an earlier one, or could be mistaken for a dropped one.
  spec ranked = rhythms.ranked(listed, settings.keep)
  claim if succeeds { result.fit.is_close_to_no_earlier(old measured, ranked) }
  claim if succeeds {
    result.fit.mistakes_no_earlier(Equations(old measured, ranked), ranked)
  }

  // Each is fitted, or dropped for a true reason, and each that --keep names is fitted.
  claim if succeeds { result.fit.accounts_for(listed) }
  claim if succeeds { result.fit.has_true_reasons(old measured, ranked) }
  claim if succeeds {
    every name in settings.keep {
      any one in result.fit.fitted { one.rhythm.name == name }
    }
  }

  // Flood and ebb. Each reading is in exactly one stream, which goes by its speed and its bearing.
  claim if succeeds {
    is_permutation(
      result.streams.flood + result.streams.ebb + result.streams.slack,
      (old measured).readings,
    )
  }

  claim if succeeds {
    result.streams.are_split_by(result.floodward, settings.slack_speed)
  }

  // The flood goes toward an end of the tide's axis, within 80° of --flood or else eastward.
  spec axis = streams.principal_axis(old measured)
  claim if succeeds and axis is some(end) { result.floodward.tenths % 1800 == end.tenths }
  claim if succeeds and settings.rough_flood is some(rough) {
    result.floodward.angle_to(rough) <= 800
  }

  claim if succeeds and settings.rough_flood is none { result.floodward.tenths < 1800 }

  // The ideal turbine. Without --turbine, no heading captures more energy than the one that's
  // given, there is one unless the water is still, and there's no yield.
  claim if succeeds and settings.plan is none and result.heading is some(best) {
    every other: Bearing { result.energy.at(other) <= result.energy.at(best) }
  }

  claim if succeeds and settings.plan is none {
    (result.heading is none) == (result.energy.available == 0.0) and result.forecast is none
  }

  // The real turbine. With --turbine, no heading yields more than the one that's given. The yield
  // is for the user's curve and year, and from a record and a fit that are good enough.
  claim if succeeds and settings.plan is some(plan) {
    result.forecast is some(made)
      and result.heading == made.heading
      and made.is_best(result.floodward)
      and made.keeps_to(plan)
      and trust.is_enough(old measured, result.fit)
  }

  // There's no yield if most of the readings are over 4 hours apart. `trust.is_enough` says so by
  // `usual_step`, as the code does. This counts the steps, so it doesn't rest on that function.
  claim if succeeds and result.forecast is not none {
    2 * (old measured).steps().count(step => step > 4h) <= (old measured).steps().size
  }

  // The whole survey. Either turbine's heading is given by its end on the flood's side.
  claim if succeeds and result.heading is some(best) { best.angle_to(result.floodward) <= 900 }

  // The chart describes the record and the settings that its figures came from.
  claim if succeeds {
    identical(result.measured, old measured) and identical(result.settings, settings)
  }

  // It fails just for a --flood across the tide, a --keep that can't be met or an untrusted yield.
  spec fitting = Fit(old measured, listed, settings.keep)
  spec is_untrusted = settings.plan is not none and not trust.is_enough(old measured, fitting)
  spec cannot_keep = any name in settings.keep {
    not listed.any(one => one.name == name) or fitting.dropped.any(drop => drop.rhythm.name == name)
  }

  claim fails == (streams.is_across(settings.rough_flood, axis) or cannot_keep or is_untrusted)

  for name in settings.keep {
    if not listed.any(one => one.name == name) { fail NotListed { name } }
  }

  floodward = flood_side(measured, settings.rough_flood)
  energy = Energy(measured)
  found = Fit(measured, listed, settings.keep)
  lost = found.dropped.filter(drop => settings.keep.has(drop.rhythm.name))
  if not lost.is_empty() { fail CannotKeep { lost } }

  // Each listed rhythm is fitted or dropped, so a kept one that wasn't dropped is fitted.
  prove every rhythm in listed {
    if settings.keep.has(rhythm.name) {
      any one in found.fitted { one.rhythm == rhythm }
    }
  }

  predicted = settings.plan.map(plan => Forecast(plan, measured, found, floodward))
  Survey {
    settings,
    fit: found,
    floodward,
    streams: Streams(measured, floodward, settings.slack_speed),
    heading: if predicted is some(made) { made.heading } else { energy.best_heading(floodward) },
    energy,
    forecast: predicted,
    measured,
  }
}
