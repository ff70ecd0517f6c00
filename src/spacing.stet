// How much time each reading stands for. A step is the time from one reading to the next, and these
// functions take all of a record's steps, in order.

// Of an even number of steps, the median is the shorter of the middle two.
pub spec fn is_median(middle: Duration, steps: [Duration]) -> Bool {
  steps.has(middle)
    and 2 * steps.count(step => step < middle) < steps.size
    and 2 * steps.count(step => step > middle) <= steps.size
}

pub fn median(steps: [Duration]) -> Duration {
  require steps.size > 0

  claim is_median(result, steps)

  sorted = steps.sorted()
  middle = (sorted.size - 1) / 2
  proof rank_in_sorted(sorted, middle)  // This is why at most half lie on either side.
  sorted[middle]
}

// Only the steps before this one can be shorter, and only those after it can be longer.
proof fn rank_in_sorted(steps: [Duration], at: Int) {
  require 0 <= at < steps.size
  require every step in steps[..at + 1] { step <= steps[at] }
  require every step in steps[at..] { step >= steps[at] }

  claim steps.count(step => step < steps[at]) <= at
  claim steps.count(step => step > steps[at]) < steps.size - at
}

// A step longer than both an hour and the median is a gap, and is cut to the longer of those two.
pub fn with_gaps_cut(steps: [Duration]) -> List<Duration> {
  cut_length = max(1h, median(steps))
  steps.map(step => min(step, cut_length))
}

// A reading stands for half of the time to each neighbour, with the gaps cut, so a burst of
// readings doesn't outvote the rest.
pub fn hours_per_reading(steps: [Duration]) -> List<F64> {
  var hours = List.filled(steps.size + 1, 0.0)
  for i, step in with_gaps_cut(steps) {
    half = step.float_seconds() / 3600.0 / 2.0
    hours[i] += half
    hours[i + 1] += half
  }

  hours
}

// A reading counts in proportion to the time that it stands for. The first and the last have only
// one neighbour, so theirs is doubled.
pub fn weights(steps: [Duration]) -> List<F64> {
  var hours = hours_per_reading(steps)
  hours[0] *= 2.0
  hours[hours.size - 1] *= 2.0

  // This makes an even record's weights exactly 1, so they can't tip the rounding of a figure.
  first = hours[0]
  for edit covered in hours { covered /= first }
  hours
}
