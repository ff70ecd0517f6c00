// Everything that the chart shows about a site.
import ./bearing { Bearing }
import ./fit { Fit }
import ./record { Record, Speed }
import ./rhythms { Rhythm }
import ./streams { Streams, flood_side }
import ./turbine { Energy }

pub data Settings { rough_flood: Bearing?, slack_speed: Speed }

pub data Survey {
  settings: Settings,
  fit: Fit,
  floodward: Bearing,  // The end of the tide's axis that the flood goes toward.
  streams: Streams,
  heading: Bearing?,
  energy: Energy,
  measured: Record,
}

pub fn Survey.new(take measured: Record, listed: [Rhythm], settings: Settings) -> Survey {
  // The rules hold of what the chart is given, and not just of the parts.
  claim if succeeds {
    rhythms.are_separate(result.fit.fitted.map(one => one.rhythm), (old measured).length())
  }

  claim if succeeds { result.fit.is_supported_by(old measured) }
  claim if succeeds { result.fit.accounts_for(listed) }
  claim if succeeds { result.fit.has_true_reasons(old measured, listed) }
  claim if succeeds {
    is_permutation(
      result.streams.flood + result.streams.ebb + result.streams.slack,
      (old measured).readings,
    )
  }

  claim if succeeds and result.heading is some(best) {
    every other: Bearing { not (result.energy.at(other) > result.energy.at(best)) }
  }

  claim if settings.rough_flood is none { succeeds }

  floodward = flood_side(measured, settings.rough_flood)
  energy = Energy(measured)
  Survey {
    settings,
    fit: Fit(measured, listed),
    floodward,
    streams: Streams(measured.readings, floodward, settings.slack_speed),
    heading: energy.best_heading(floodward),
    energy,
    measured,
  }
}
