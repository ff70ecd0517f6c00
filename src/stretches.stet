// The stretches of a record, in which the meter watched the tide without a break.
import ./record { Reading, Record }

const max_step_in_stretch = 4h

// A shorter stretch misses part of the tide's cycle.
pub const least_hours = 12

// No slack water lasts this long, so the meter must have stopped turning.
pub const stall_hours = 6

fn ends_stretch(readings: [Reading], at: Int) -> Bool {
  at == readings.size - 1 or readings[at + 1].time - readings[at].time > max_step_in_stretch
}

// Adds up the stretches that are long enough, each from its first reading to its last.
pub fn time_watched(measured: Record) -> Duration {
  claim result.micros() == micros_watched(measured.readings)

  readings = measured.readings
  var total = 0s, first = 0
  for last in 0..readings.size {
    invariant first == 0 or ends_stretch(readings, first - 1)
    invariant if last < readings.size { is_unbroken(readings, first, last) } else { first == last }
    invariant 0s <= total <= readings[min(first, readings.size - 1)].time - readings[0].time
    invariant total.micros() == micros_watched_before(readings, first)

    if not ends_stretch(readings, last) { continue }

    length = readings[last].time - readings[first].time
    if length >= 1h * least_hours { total += length }
    proof stretch_counts_whole(readings, first, last, last)
    prove not is_watched(readings, last)
    first = last + 1
  }

  total
}

// Returns when the meter first began to read zero for `stall_hours` or more, within one stretch.
pub fn first_stall(measured: Record) -> Moment? {
  spec all = measured.readings
  claim (result is none) == never_stalls(all)
  claim if result is some(began) {
    any last in 0..all.size {
      any first in 0..last { is_stall(all, first, last) and all[first].time == began }
    }
  }

  claim if result is some(began) {
    every last in 0..all.size {
      every first in 0..last {
        if is_stall(all, first, last) { began <= all[first].time }
      }
    }
  }

  readings = measured.readings
  var first = 0
  for last, reading in readings {
    invariant 0 <= first <= last
    invariant first == 0 or readings[first - 1].speed != 0.0 or ends_stretch(readings, first - 1)
    invariant every i in first..last { readings[i].speed == 0.0 and not ends_stretch(readings, i) }
    invariant every j in 0..last {
      every i in 0..j { not is_stall(readings, i, j) }
    }

    began = readings[first].time
    if reading.speed == 0.0 and reading.time - began >= 1h * stall_hours {
      prove is_stall(readings, first, last)
      return began
    }

    if reading.speed != 0.0 or ends_stretch(readings, last) { first = last + 1 }
  }

  none
}

// No two neighbours from `first` to `last` are over 4 hours apart.
spec fn is_unbroken(readings: [Reading], first: Int, last: Int) -> Bool {
  0 <= first <= last < readings.size
    and every i in first..last { readings[i + 1].time - readings[i].time <= 4h }
}

// The meter read zero from `first` to `last`, for an unbroken 6 hours or more.
spec fn is_stall(readings: [Reading], first: Int, last: Int) -> Bool {
  is_unbroken(readings, first, last)
    and readings[last].time - readings[first].time >= 6h
    and every i in first..last + 1 { readings[i].speed == 0.0 }
}

pub spec fn never_stalls(readings: [Reading]) -> Bool {
  every last in 0..readings.size {
    every first in 0..last { not is_stall(readings, first, last) }
  }
}

// The step after reading `at` is part of an unbroken 12 hours or more.
spec fn is_watched(readings: [Reading], at: Int) -> Bool {
  any first in 0..at + 1 {
    any last in at + 1..readings.size {
      is_unbroken(readings, first, last) and readings[last].time - readings[first].time >= 12h
    }
  }
}

spec fn micros_watched_after(readings: [Reading], at: Int) -> Int {
  if is_watched(readings, at) { (readings[at + 1].time - readings[at].time).micros() } else { 0 }
}

spec fn micros_watched_before(readings: [Reading], end: Int) -> Int {
  range_list(0, end).sum(at => micros_watched_after(readings, at))
}

pub spec fn micros_watched(readings: [Reading]) -> Int {
  micros_watched_before(readings, readings.size)
}

// Either every step of a stretch is watched, or none is.
proof fn stretch_counts_whole(readings: [Reading], first: Int, last: Int, end: Int) {
  require is_unbroken(readings, first, last) and first <= end <= last
  require first == 0 or readings[first].time - readings[first - 1].time > 4h
  require last == readings.size - 1 or readings[last + 1].time - readings[last].time > 4h
  require every j in 0..readings.size {
    every i in 0..j { readings[i].time < readings[j].time }
  }

  spec is_long = readings[last].time - readings[first].time >= 12h
  claim micros_watched_before(readings, end) - micros_watched_before(readings, first)
    == if is_long { (readings[end].time - readings[first].time).micros() } else { 0 }

  if end > first {
    stretch_counts_whole(readings, first, last, end - 1)
    prove is_watched(readings, end - 1) == is_long
  }
}
