// The current meter's readings.
import time
import ./bearing { Bearing, Vector }
import ./sheet { Invalid }
import ./spacing
import ./speeds { ReadingSpeed }

pub data Reading { time: Moment, speed: ReadingSpeed, toward: Bearing }

pub fn Reading.velocity(self) -> Vector { @toward.unit().scale(@speed) }

// Readings in order of time, no two of which were taken at once.
pub type Record {
  pub readonly readings: List<Reading>,
  pub readonly weights: List<F64>,  // How much each reading counts in a fit or a mean.
} where readings.size >= 2
  claim every j in 0..@readings.size {
    every i in 0..j { @readings[i].time < @readings[j].time }
  }

pub fn Record.new(take readings: List<Reading>) -> Record {
  claim if succeeds { is_permutation(result.readings, old readings) }

  // Any two or more readings at different times are accepted.
  spec given = old readings
  claim if fails {
    given.size < 2 or any one in given { given.count(other => other.time == one.time) >= 2 }
  }

  if readings.size < 2 {
    fail Invalid { message: "a record needs at least two readings" }
  }

  readings.sort_by(reading => reading.time)
  for i in 1..readings.size {
    if readings[i - 1].time == readings[i].time {
      fail Invalid { message: "two readings have the time {time.Timestamp.of(readings[i].time)}" }
    }
  }

  weights = spacing.weights(steps_between(readings))
  Record { readings, weights }
}

pub fn Record.start(self) -> Moment { @readings[0].time }
pub fn Record.end(self) -> Moment { @readings[@readings.size - 1].time }

pub fn Record.length(self) -> Duration {
  // A record is never taken to be longer than it is.
  claim any first in @readings {
    any last in @readings { result == last.time - first.time }
  }

  // Nor shorter.
  claim every first in @readings {
    every last in @readings { result >= last.time - first.time }
  }

  @end() - @start()
}

// Returns the time from each reading to the next.
pub fn Record.steps(self) -> List<Duration> {
  claim result.size == @readings.size - 1
  claim every i, step in result {
    step > 0s and @readings[i].time + step == @readings[i + 1].time
  }

  steps_between(@readings)
}

fn steps_between(readings: [Reading]) -> List<Duration> {
  List.filled_by(readings.size - 1, i => readings[i + 1].time - readings[i].time)
}

// Returns the median step, which gaps in the record don't disturb.
pub fn Record.usual_step(self) -> Duration {
  claim spacing.is_median(result, @steps())

  spacing.median(@steps())
}

// Returns the time that the readings stand for, which leaves out most of a long gap.
pub fn Record.time_covered(self) -> Duration {
  1us * spacing.with_gaps_cut(@steps()).sum(step => step.micros())
}
