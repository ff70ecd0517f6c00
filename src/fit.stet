// Separates a record into a steady flow and tidal rhythms.
import ./bearing { Vector }
import ./ellipse { Ellipse }
import ./least_squares { Equations, phase }
import ./record { Record }
import ./rhythms { Dropped, Rhythm, Sampling }
import ./strays { length_without_strays }

pub data Fitted { rhythm: Rhythm, ellipse: Ellipse }
pub data Fit { steady: Vector, fitted: List<Fitted>, dropped: List<Dropped> }

// Each listed rhythm is either fitted or dropped.
pub spec fn Fit.accounts_for(self, listed: [Rhythm]) -> Bool {
  @fitted.size + @dropped.size == listed.size and every rhythm in listed {
    @fitted.map(one => one.rhythm).has(rhythm) or any drop in @dropped { drop.rhythm == rhythm }
  }
}

// The record is enough for all that's fitted, even without its strays.
pub spec fn Fit.is_supported_by(self, measured: Record) -> Bool {
  chosen = @fitted.map(one => one.rhythm)
  length = length_without_strays(measured)
  rhythms.are_separate(chosen, length)
    and every rhythm in chosen { rhythms.can_follow(rhythm, length, measured.usual_step()) }
}

// No rhythm is fitted if the record can't separate it from one that's listed before it.
pub spec fn Fit.is_close_to_no_earlier(self, measured: Record, listed: [Rhythm]) -> Bool {
  every rhythm in @fitted.map(one => one.rhythm) {
    rhythms.is_apart_from_earlier(rhythm, listed, measured.length())
      and rhythms.is_apart_from_earlier(rhythm, listed, length_without_strays(measured))
  }
}

// Nor if, at the times of the readings, it could be mistaken for an earlier one that isn't fitted.
pub spec fn Fit.mistakes_no_earlier(self, equations: Equations, listed: [Rhythm]) -> Bool {
  chosen = @fitted.map(one => one.rhythm)
  every rhythm in chosen {
    any at in 0..listed.size {
      listed[at] == rhythm and every earlier in listed[..at] {
        chosen.has(earlier) or not equations.could_mistake(rhythm, earlier)
      }
    }
  }
}

pub spec fn Fit.has_true_reasons(self, measured: Record, listed: [Rhythm]) -> Bool {
  every drop in @dropped {
    rhythms.has_true_reason(drop, measured.length(), measured.usual_step())
      and rhythms.gave_way_to_earlier(drop, listed)
  }
}

// The rhythms named in `keep` count as listed first, but may still be dropped.
pub fn Fit.new(measured: Record, listed: [Rhythm], keep: [Text] = []) -> Fit {
  // Two rhythms too close to separate in this record are never both fitted.
  claim rhythms.are_separate(result.fitted.map(one => one.rhythm), measured.length())
  claim result.is_supported_by(measured)

  spec order = rhythms.ranked(listed, keep)
  claim result.is_close_to_no_earlier(measured, order)
  claim result.mistakes_no_earlier(Equations(measured, order), order)
  claim result.accounts_for(listed)
  claim result.has_true_reasons(measured, order)

  // A rhythm that `keep` names never gives way to one that it doesn't.
  claim every drop in result.dropped {
    if keep.has(drop.rhythm.name) and drop.reason is :too_close(rival) | :mistaken_for(rival) {
      keep.has(rival.name)
    }
  }

  ranked = rhythms.ranked(listed, keep)
  equations = Equations(measured, ranked)
  sampling = Sampling {
    length: measured.length(),
    length_without_strays: length_without_strays(measured),
    step: measured.usual_step(),
  }

  choice = rhythms.choose(
    ranked,
    sampling,
    trial => equations.solve(trial) is not none,
    (rhythm, other) => equations.could_mistake(rhythm, other),
  )
  solution = equations.solve(choice.fitted) else panic("what was chosen has been solved before")
  fitted = List.filled_by(choice.fitted.size, k => {
    Fitted { rhythm: choice.fitted[k], ellipse: solution.ellipses[k] }
  })

  spec as_ranked = fitted
  spec chosen = choice

  // The file's order comes back only now, since rounding could make a solve in another order fail.
  found = Fit {
    steady: solution.steady,
    fitted: fitted.sorted_by(one => place_in(listed, one.rhythm)),
    dropped: choice.dropped.sorted_by(drop => place_in(listed, drop.rhythm)),
  }

  // The same rhythms are fitted as were chosen.
  spec reordered = found.fitted.map(one => one.rhythm)
  prove as_ranked.map(one => one.rhythm) == chosen.fitted
  prove is_permutation(reordered, chosen.fitted)
  prove every rhythm in chosen.fitted { reordered.has(rhythm) }
  prove every rhythm in reordered { chosen.fitted.has(rhythm) }

  // Rhythms that are separate stay so in any order, by either length.
  proof rhythms.are_separate_in_any_order(reordered, chosen.fitted, sampling.length)
  proof rhythms.are_separate_in_any_order(reordered, chosen.fitted, sampling.length_without_strays)
  found
}

fn place_in(listed: [Rhythm], rhythm: Rhythm) -> Int {
  listed.find(rhythm) else panic("only a listed rhythm is fitted or dropped")
}

// Predicts the velocity this long after the record's start, or before it if `elapsed` is negative.
pub fn Fit.at(self, elapsed: Duration) -> Vector {
  var flow = @steady
  for one in @fitted { flow += one.ellipse.at(phase(elapsed, one.rhythm.period)) }
  flow
}

// Returns the share of the record's flow that the fit explains, which is all of it in still water.
pub fn Fit.share_explained(self, measured: Record) -> F64 {
  var squared_errors = 0.0, squared_speeds = 0.0
  for i, reading in measured.readings {
    error = reading.velocity() - @at(reading.time - measured.start())
    squared_errors += measured.weights[i] * error.length_squared()
    squared_speeds += measured.weights[i] * reading.speed * reading.speed
  }

  if squared_speeds == 0.0 { 1.0 } else { 1.0 - squared_errors / squared_speeds }
}
