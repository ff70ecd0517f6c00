// Made-up records for the other tests.
import math
import ./bearing { Bearing, Vector }
import ./record { Reading, Record }

pub fn reading(minute: Int, speed: F64, degrees: F64) -> Reading {
  Reading { time: Moment.epoch() + 1m * minute, speed, toward: Bearing.from_degrees(degrees) }
}

// Measures a flow, which is a function of hours, at each of these minutes.
pub fn measure(minutes: [Int], flow: fn(F64) -> Vector) -> Record {
  Record(minutes.map(minute => {
    velocity = flow(F64(minute) / 60.0)
    reading(minute, velocity.length(), 90.0 - velocity.y.atan2(velocity.x).to_degrees())
  }))
}

pub fn half_hours(from_day: Int, to_day: Int) -> List<Int> {
  List.filled_by((to_day - from_day) * 48, i => from_day * 1440 + i * 30)
}

// Goes on from these minutes with each stretch, which gives a number of readings and their rate.
pub fn with_stretches(take minutes: List<Int>, stretches: [(u8, u8)]) -> List<Int> {
  for (count, wait) in stretches {
    for _ in 0..count { minutes.push(minutes[minutes.size - 1] + 1 + Int(wait)) }
  }

  minutes
}

// Returns each reading's share of the whole weight, by a plain reading of README.md.
pub fn shares_of_time(readings: [Reading]) -> List<F64> {
  steps = List.filled_by(readings.size - 1, i => readings[i + 1].time - readings[i].time)
  longest = max(1h, steps.sorted()[(steps.size - 1) / 2])
  seconds = List.filled_by(readings.size, i => {
    beside = steps[max(i - 1, 0)..min(i + 1, steps.size)]
    F64(beside.sum(step => min(step, longest).seconds())) / F64(beside.size)
  })

  total = math.sum(seconds)
  seconds.map(one => one / total)
}
