// Made-up sites for the chart's tests.
import vectors { vec2 }
import ../bearing { Bearing, Vector }
import ../record { Record }
import ../samples { reading }
import ../survey { Settings, Survey }

pub fn velocity(speed: F64, degrees: F64) -> Vector {
  vec2(degrees.to_radians().sin(), degrees.to_radians().cos()).scale(speed)
}

// Takes each reading's speed and bearing. Still water at each end gives each of them a whole hour.
pub fn hourly_site(flows: [(F64, F64)], flood: F64? = none) -> Survey {
  var readings: List<record.Reading> = [reading(0, 0.0, 0.0)]
  for (speed, degrees) in (copy flows) + [(0.0, 0.0)] {
    readings.push(reading(60 * readings.size, speed, degrees))
  }

  rough_flood = flood.map(degrees => Bearing.from_degrees(degrees))
  Survey(Record(readings), [], Settings { rough_flood, slack_speed: 0.25 })
}
