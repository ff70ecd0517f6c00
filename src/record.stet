// The current meter's readings.
import time
import ./bearing { Bearing, Vector }
import ./sheet { Invalid }
import ./speeds { ReadingSpeed }

// A gap counts toward a record's length if it's at most this many times as long as the time that
// the readings cover on each side of it.
const max_gap_ratio = 5

pub data Reading { time: Moment, speed: ReadingSpeed, toward: Bearing }

pub fn Reading.velocity(self) -> Vector { @toward.unit().scale(@speed) }

// Readings in order of time, no two of which were taken at once.
pub type Record {
  pub readonly readings: List<Reading>,
  pub readonly weights: List<F64>,  // How much each reading counts in a fit or a mean.
} where readings.size >= 2
  claim every j in 0..@readings.size {
    every i in 0..j { @readings[i].time < @readings[j].time }
  }

pub fn Record.new(take readings: List<Reading>) -> Record {
  claim if succeeds { is_permutation(result.readings, old readings) }

  // Any two or more readings at different times are accepted.
  spec given = old readings
  claim if fails {
    given.size < 2 or any one in given { given.count(other => other.time == one.time) >= 2 }
  }

  if readings.size < 2 {
    fail Invalid { message: "a record needs at least two readings" }
  }

  readings.sort_by(reading => reading.time)
  for i in 1..readings.size {
    if readings[i - 1].time == readings[i].time {
      fail Invalid { message: "two readings have the time {time.Timestamp.of(readings[i].time)}" }
    }
  }

  var measured = Record { readings, weights: [] }
  measured.weights = measured.weigh_readings()
  measured
}

pub fn Record.start(self) -> Moment { @readings[0].time }
pub fn Record.end(self) -> Moment { @readings[@readings.size - 1].time }

pub fn Record.length(self) -> Duration {
  // A record is never taken to be longer than it is.
  claim any first in @readings {
    any last in @readings { result == last.time - first.time }
  }

  // Nor shorter.
  claim every first in @readings {
    every last in @readings { result >= last.time - first.time }
  }

  @end() - @start()
}

// Returns the time from each reading to the next.
pub fn Record.steps(self) -> List<Duration> {
  claim result.size == @readings.size - 1
  claim every i, step in result {
    step > 0s and @readings[i].time + step == @readings[i + 1].time
  }

  List.filled_by(@readings.size - 1, i => @readings[i + 1].time - @readings[i].time)
}

// Returns the median step, which gaps in the record don't disturb.
pub fn Record.usual_step(self) -> Duration {
  claim @steps().has(result)
  claim 2 * @steps().count(step => step < result) < @steps().size
  claim 2 * @steps().count(step => step > result) <= @steps().size

  steps = @steps().sorted()
  middle = (steps.size - 1) / 2
  proof rank_in_sorted(steps, middle)
  steps[middle]
}

// Only the steps before this one can be shorter, and only those after it can be longer.
proof fn rank_in_sorted(steps: [Duration], at: Int) {
  require 0 <= at < steps.size
  require every step in steps[..at + 1] { step <= steps[at] }
  require every step in steps[at..] { step >= steps[at] }

  claim steps.count(step => step < steps[at]) <= at
  claim steps.count(step => step > steps[at]) < steps.size - at
}

// A step that's longer than this is a gap in the record.
pub fn Record.longest_step(self) -> Duration { max(1h, @usual_step()) }

// The time that the readings stand for, in which a gap counts as just the longest step.
pub fn Record.time_covered(self) -> Duration {
  longest = @longest_step().micros()
  1us * @steps().sum(step => min(step.micros(), longest))
}

// A reading stands for half of the time to each neighbour, so a burst of readings doesn't outvote
// the rest. A step longer than both an hour and the usual one is a gap, and is cut to that length.
pub fn Record.hours_covered(self) -> List<F64> {
  longest = @longest_step()
  var hours = List.filled(@readings.size, 0.0)
  for i, step in @steps() {
    half = min(step, longest).float_seconds() / 3600.0 / 2.0
    hours[i] += half
    hours[i + 1] += half
  }

  hours
}

// A reading counts in proportion to the time that it stands for. The first and the last have only
// one neighbour, so theirs is doubled.
fn Record.weigh_readings(self) -> List<F64> {
  var hours = @hours_covered()
  hours[0] *= 2.0
  hours[hours.size - 1] *= 2.0

  // This makes an even record's weights exactly 1, so they can't tip the rounding of a figure.
  first = hours[0]
  for edit covered in hours { covered /= first }
  hours
}

// Leaves out each gap that has too little beyond it to be a second visit, as when a few readings
// were taken before the clock was set.
pub fn Record.length_without_strays(self) -> Duration {
  spec all_steps = @steps()
  spec most = max(1h, @usual_step()).micros()

  // A few readings never make a record long. A gap adds nothing unless, on each side of it, there's
  // one step for every five hours of the gap (or five usual steps, if that's longer).
  claim result.micros() <= range_list(0, all_steps.size).sum(i => most_added(all_steps, i, most))

  // Nothing but a gap is ever left out.
  claim result.micros()
    >= all_steps.sum(step => if step.micros() <= most { step.micros() } else { 0 })

  longest = @longest_step()
  var length = 0s, covered_before = 0s, covered_after = @time_covered()
  for at, step in @steps() {
    invariant 0s <= length <= @readings[at].time - @start()
    invariant 0 <= covered_before.micros() <= most * at
    invariant covered_after.micros() <= all_steps[at..].sum(one => min(one.micros(), most))
    invariant length.micros() <= range_list(0, at).sum(i => most_added(all_steps, i, most))
    invariant length.micros()
      >= all_steps[..at].sum(one => if one.micros() <= most { one.micros() } else { 0 })

    covered = min(step, longest)
    covered_after -= covered
    proof cover_is_bounded(all_steps[at + 1..], most)
    if step <= max(longest, min(covered_before, covered_after) * max_gap_ratio) { length += step }
    covered_before += covered
  }

  length
}

spec fn most_added(steps: [Duration], at: Int, longest: Int) -> Int {
  step = (steps.get(at) else 0s).micros()
  beyond = min(at, steps.size - 1 - at)
  if step <= max(longest, 5 * longest * beyond) { step } else { 0 }
}

proof fn cover_is_bounded(steps: [Duration], longest: Int) {
  claim steps.sum(step => min(step.micros(), longest)) <= longest * steps.size

  if steps.size > 0 { cover_is_bounded(steps[..steps.size - 1], longest) }
}
