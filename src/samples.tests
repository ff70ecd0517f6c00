// Made-up records for the other tests.
import ./bearing { Bearing, Vector }
import ./record { Reading, Record }

pub fn reading(minute: Int, speed: F64, degrees: F64) -> Reading {
  Reading { time: Moment.epoch() + 1m * minute, speed, toward: Bearing.from_degrees(degrees) }
}

// Measures a flow, which is a function of hours, at each of these minutes.
pub fn measure(minutes: [Int], flow: fn(F64) -> Vector) -> Record {
  Record(minutes.map(minute => {
    velocity = flow(F64(minute) / 60.0)
    reading(minute, velocity.length(), 90.0 - velocity.y.atan2(velocity.x).to_degrees())
  }))
}

pub fn half_hours(from_day: Int, to_day: Int) -> List<Int> {
  List.filled_by((to_day - from_day) * 48, i => from_day * 1440 + i * 30)
}
