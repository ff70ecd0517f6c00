// The stretches of a record, in which the meter watched the tide without a break.
import ./record { Reading }

// No two neighbours from `first` to `last` are over 4 hours apart.
spec fn is_unbroken(readings: [Reading], first: Int, last: Int) -> Bool {
  0 <= first <= last < readings.size
    and every i in first..last { readings[i + 1].time - readings[i].time <= 4h }
}

// The step after reading `at` is part of an unbroken 12 hours or more.
spec fn is_watched(readings: [Reading], at: Int) -> Bool {
  any first in 0..at + 1 {
    any last in at + 1..readings.size {
      is_unbroken(readings, first, last) and readings[last].time - readings[first].time >= 12h
    }
  }
}

spec fn micros_watched_after(readings: [Reading], at: Int) -> Int {
  if is_watched(readings, at) { (readings[at + 1].time - readings[at].time).micros() } else { 0 }
}

pub spec fn micros_watched(readings: [Reading]) -> Int {
  range_list(0, readings.size - 1).sum(at => micros_watched_after(readings, at))
}
