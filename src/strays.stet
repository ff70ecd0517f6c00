// A record's length without its strays, which are readings too few and far off to lengthen it.
import ./record { Record }
import ./spacing

// A gap counts toward a record's length if it's at most this many times as long as the time that
// the readings cover on each side of it.
const max_gap_ratio = 5

// Leaves out each gap that has too little beyond it to be a second visit, as when a few readings
// were taken before the clock was set.
pub fn length_without_strays(measured: Record) -> Duration {
  spec all_steps = measured.steps()
  spec most = max(1h, measured.usual_step()).micros()

  // A few readings never make a record long. A gap adds nothing unless, on each side of it, there's
  // one step for every five hours of the gap (or five usual steps, if that's longer).
  claim result.micros() <= range_list(0, all_steps.size).sum(i => most_added(all_steps, i, most))

  // Nothing but a gap is ever left out.
  claim result.micros()
    >= all_steps.sum(step => if step.micros() <= most { step.micros() } else { 0 })

  steps = measured.steps()
  cut_steps = spacing.with_gaps_cut(steps)
  var length = 0s, covered_before = 0s, covered_after = 1us * cut_steps.sum(step => step.micros())
  for at, step in steps {
    invariant 0s <= length <= measured.readings[at].time - measured.start()
    invariant 0 <= covered_before.micros() <= most * at
    invariant covered_after.micros() <= all_steps[at..].sum(one => min(one.micros(), most))
    invariant length.micros() <= range_list(0, at).sum(i => most_added(all_steps, i, most))
    invariant length.micros()
      >= all_steps[..at].sum(one => if one.micros() <= most { one.micros() } else { 0 })

    covered = cut_steps[at]
    covered_after -= covered
    prove covered.micros() == min(step.micros(), most)
    proof cover_is_bounded(all_steps[at + 1..], most)
    is_gap = step > covered
    counts = not is_gap or step <= min(covered_before, covered_after) * max_gap_ratio
    prove if counts { most_added(all_steps, at, most) == step.micros() }
    if counts { length += step }
    covered_before += covered
  }

  length
}

// The most that the step at this position may add to the length, in microseconds.
spec fn most_added(steps: [Duration], at: Int, longest: Int) -> Int {
  step = (steps.get(at) else 0s).micros()
  beyond = min(at, steps.size - 1 - at)
  if step <= max(longest, 5 * longest * beyond) { step } else { 0 }
}

proof fn cover_is_bounded(steps: [Duration], longest: Int) {
  claim steps.sum(step => min(step.micros(), longest)) <= longest * steps.size

  if steps.size > 0 { cover_is_bounded(steps[..steps.size - 1], longest) }
}
