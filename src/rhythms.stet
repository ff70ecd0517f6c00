// Tidal rhythms, and the choice of those that a record can tell apart.

pub type Period = Duration where it > 0s

pub data Rhythm { name: Text, period: Period }

// The order in which rhythms are chosen: the kept ones, and then the rest, each as listed. A rhythm
// is "kept" only if `--keep` names it, as one of `keep`. Any that's chosen is "fitted".
pub fn ranked(listed: [Rhythm], keep: [Text]) -> List<Rhythm> {
  claim is_permutation(result, listed)
  claim every j in 0..result.size {
    every i in 0..j { keep.has(result[i].name) or not keep.has(result[j].name) }
  }

  claim if keep.is_empty() { result == listed }

  proof permutation_partition(listed, one => keep.has(one.name), one => not keep.has(one.name))
  listed.filter(one => keep.has(one.name)) + listed.filter(one => not keep.has(one.name))
}

// The Rayleigh criterion: over the record, the faster rhythm gains a whole cycle on the slower.
// This is length / fast >= length / slow + 1, multiplied out so that nothing is rounded.
pub spec fn gains_a_cycle(a: Period, b: Period, length: Duration) -> Bool {
  fast = min(a.micros(), b.micros())
  slow = max(a.micros(), b.micros())
  length.micros() * slow >= length.micros() * fast + fast * slow
}

fn can_separate(a: Period, b: Period, length: Duration) -> Bool {
  claim result == gains_a_cycle(a, b, length)

  difference = (a.micros() - b.micros()).abs()
  i128(length.micros()) * i128(difference) >= i128(a.micros()) * i128(b.micros())
}

// Why a rhythm is dropped. If several hold, it's given the first.
pub type Reason =
  | too_slow              // It doesn't complete a cycle, so it looks like the steady flow.
  | too_fast              // It has two readings or fewer in a cycle.
  | too_close(Rhythm)     // It can't be told from this one, which is listed before it.
  | too_patchy            // The times of the readings confuse it with the rest of the flow.
  | mistaken_for(Rhythm)  // They confuse it with this one, which is listed before it and dropped.

pub data Dropped { rhythm: Rhythm, reason: Reason }
pub data Choice { fitted: List<Rhythm>, dropped: List<Dropped> }

// How long a record is, and the usual time between its readings.
pub data Sampling { length: Duration, length_without_strays: Duration, step: Duration }

pub spec fn are_separate(fitted: [Rhythm], length: Duration) -> Bool {
  every j in 0..fitted.size {
    every i in 0..j { gains_a_cycle(fitted[i].period, fitted[j].period, length) }
  }
}

pub proof fn are_separate_in_any_order(a: [Rhythm], b: [Rhythm], length: Duration) {
  claim if is_permutation(a, b) and are_separate(b, length) { are_separate(a, length) }
}

// A dropped rhythm's flow is still in the readings, and would be fitted to any that's close to it.
pub spec fn is_apart_from_earlier(rhythm: Rhythm, listed: [Rhythm], length: Duration) -> Bool {
  any at in 0..listed.size {
    listed[at] == rhythm
      and every earlier in listed[..at] { gains_a_cycle(earlier.period, rhythm.period, length) }
  }
}

// Fits each rhythm that can be told from all those before it. `can_fit` says whether the times of
// the readings are enough for a set of rhythms, which the length alone can't if there are gaps.
// `could_mistake` says whether, at those times, one rhythm would take on the flow of a second.
pub fn choose(
  listed: [Rhythm],
  sampling: Sampling,
  can_fit: fn([Rhythm]) -> Bool,
  could_mistake: fn(Rhythm, Rhythm) -> Bool,
) -> Choice {
  // The record is enough for all that's fitted, with or without its strays.
  claim are_separate(result.fitted, sampling.length)
  claim are_separate(result.fitted, sampling.length_without_strays)
  claim every rhythm in result.fitted {
    can_follow(rhythm, sampling.length_without_strays, sampling.step)
  }

  // Nothing that's fitted is too close to an earlier rhythm, even one that's dropped.
  claim every rhythm in result.fitted {
    is_apart_from_earlier(rhythm, listed, sampling.length)
      and is_apart_from_earlier(rhythm, listed, sampling.length_without_strays)
  }

  // Nothing that's fitted could take on the flow of an earlier rhythm that's dropped.
  claim every rhythm in result.fitted {
    any at in 0..listed.size {
      listed[at] == rhythm and every earlier in listed[..at] {
        result.fitted.has(earlier) or not could_mistake(rhythm, earlier)
      }
    }
  }

  // No rhythm goes missing, and none is made up.
  claim result.fitted.size + result.dropped.size == listed.size
  claim every rhythm in listed {
    result.fitted.has(rhythm) or any drop in result.dropped { drop.rhythm == rhythm }
  }

  // Each reason is true, and any rhythm that it names is listed earlier.
  claim every drop in result.dropped { has_true_reason(drop, sampling.length, sampling.step) }
  claim every drop in result.dropped { gave_way_to_earlier(drop, listed) }
  claim every drop in result.dropped {
    if drop.reason is :mistaken_for(other) {
      could_mistake(drop.rhythm, other) and any lost in result.dropped { lost.rhythm == other }
    }
  }

  var fitted = List<Rhythm>(), dropped = List<Dropped>()
  for at, rhythm in listed {
    invariant every one in fitted { listed[..at].has(one) }
    invariant every drop in dropped { listed[..at].has(drop.rhythm) }
    invariant every one in listed[..at] {
      fitted.has(one) or any drop in dropped { drop.rhythm == one }
    }

    match reason_to_drop(rhythm, listed[..at], fitted, dropped, sampling, can_fit, could_mistake) {
      some(reason) => dropped.push(Dropped { rhythm, reason })
      none => fitted.push(rhythm)
    }
  }

  Choice { fitted, dropped }
}

// Returns the first of the five reasons that holds. Each earlier rhythm is fitted or dropped by
// now.
fn reason_to_drop(
  rhythm: Rhythm,
  earlier: [Rhythm],
  fitted: [Rhythm],
  dropped: [Dropped],
  sampling: Sampling,
  can_fit: fn([Rhythm]) -> Bool,
  could_mistake: fn(Rhythm, Rhythm) -> Bool,
) -> Reason? {
  if rhythm.period > sampling.length { return :too_slow }
  if rhythm.period <= sampling.step * 2 { return :too_fast }

  // A rival that's fitted is named ahead of one that's dropped.
  rival = rival_of(rhythm, fitted, sampling.length) else rival_of(rhythm, earlier, sampling.length)
  if rival is some(close) { return :too_close(close) }

  if relies_on_strays(rhythm, earlier, sampling) or not can_fit((copy fitted) + [rhythm]) {
    return :too_patchy
  }

  if dropped.first_where(drop => could_mistake(rhythm, drop.rhythm)) is some(first) {
    return :mistaken_for(first.rhythm)
  }

  none
}

// Whether a rhythm would be too slow or too close without the record's stray readings. They make it
// longer, but do next to nothing to tell rhythms apart.
fn relies_on_strays(rhythm: Rhythm, earlier: [Rhythm], sampling: Sampling) -> Bool {
  length = sampling.length_without_strays
  rhythm.period > length or rival_of(rhythm, earlier, length) is not none
}

// Returns the first of `others` that a record of this length can't separate from `rhythm`.
fn rival_of(rhythm: Rhythm, others: [Rhythm], length: Duration) -> Rhythm? {
  others.first_where(other => not can_separate(other.period, rhythm.period, length))
}

// The record holds a whole cycle of the rhythm, and more than two readings in each.
pub spec fn can_follow(rhythm: Rhythm, length: Duration, step: Duration) -> Bool {
  2 * step.micros() < rhythm.period.micros() <= length.micros()
}

// Whether the reason that the user is given is true, for those that go by the periods alone.
pub spec fn has_true_reason(drop: Dropped, length: Duration, step: Duration) -> Bool {
  period = drop.rhythm.period
  match drop.reason {
    :too_slow => period > length
    :too_fast => period.micros() <= 2 * step.micros()
    :too_close(rival) => not gains_a_cycle(rival.period, period, length)
    :too_patchy | :mistaken_for(_) => true
  }
}

// Of two rhythms that can't be told apart, it's the later in the list that's dropped.
pub spec fn gave_way_to_earlier(drop: Dropped, listed: [Rhythm]) -> Bool {
  (:too_close(rival) | :mistaken_for(rival)) = drop.reason else return true
  any at in 0..listed.size { listed[at] == drop.rhythm and listed[..at].has(rival) }
}
