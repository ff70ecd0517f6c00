// Made-up records, rhythms and settings for the other tests.
import math
import ./bearing { Bearing, Vector }
import ./record { Reading, Record }
import ./rhythms { Rhythm }
import ./survey { Settings }

pub const m2 = Rhythm { name: "M2", period: 44_712s }  // 12.42 hours
pub const s2 = Rhythm { name: "S2", period: 12h }

// These are what the command uses if it's given no options.
pub const usual_settings = Settings { rough_flood: none, slack_speed: 0.25 }

pub fn flooding_toward(degrees: F64) -> Settings {
  Settings { ..usual_settings, rough_flood: Bearing.from_degrees(degrees) }
}

pub fn reading(minute: Int, speed: F64, degrees: F64) -> Reading {
  Reading { time: Moment.epoch() + 1m * minute, speed, toward: Bearing.from_degrees(degrees) }
}

// A steady flow that's read at these minutes, for tests in which only the times matter.
pub fn taken_at(minutes: [Int]) -> Record {
  Record(minutes.map(minute => reading(minute, 1.0, 0.0)))
}

// Follows two fixed readings with one for each drawn speed, bearing and wait since the last.
pub fn drawn_readings(flows: [(u8, u16, u8)]) -> List<Reading> {
  var readings: List<Reading> = [reading(0, 1.0, 20.0), reading(1, 0.5, 230.0)]
  var minute = 1
  for (speed, angle, wait) in flows {
    minute += 1 + Int(wait)
    readings.push(reading(minute, F64(speed) / 50.0, F64(angle)))
  }

  readings
}

// Measures a flow, which is a function of hours, at each of these minutes.
pub fn measure(minutes: [Int], flow: fn(F64) -> Vector) -> Record {
  Record(minutes.map(minute => {
    velocity = flow(F64(minute) / 60.0)
    reading(minute, velocity.length(), 90.0 - velocity.y.atan2(velocity.x).to_degrees())
  }))
}

pub fn half_hours(from_day: Int, to_day: Int) -> List<Int> {
  List.filled_by((to_day - from_day) * 48, i => from_day * 1440 + i * 30)
}

// Goes on from these minutes with each stretch, which gives a number of readings and their rate.
pub fn with_stretches(take minutes: List<Int>, stretches: [(u8, u8)]) -> List<Int> {
  for (count, wait) in stretches {
    for _ in 0..count { minutes.push(minutes[minutes.size - 1] + 1 + Int(wait)) }
  }

  minutes
}

// Returns each reading's share of the whole weight, by a plain reading of README.md.
pub fn shares_of_time(readings: [Reading]) -> List<F64> {
  steps = List.filled_by(readings.size - 1, i => readings[i + 1].time - readings[i].time)
  longest = max(1h, steps.sorted()[(steps.size - 1) / 2])
  seconds = List.filled_by(readings.size, i => {
    beside = steps[max(i - 1, 0)..min(i + 1, steps.size)]
    F64(beside.sum(step => min(step, longest).seconds())) / F64(beside.size)
  })

  total = math.sum(seconds)
  seconds.map(one => one / total)
}
