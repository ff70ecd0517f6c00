// Made-up sites for the chart's tests.
import math { tau }
import vectors { vec2 }
import ../bearing { Vector }
import ../forecast { Plan }
import ../power_curve
import ../record { Record }
import ../rhythms { Rhythm }
import ../samples { flooding_toward, half_hours, measure, reading, usual_settings }
import ../survey { Settings, Survey }
import ./reader { Drawing, degrees_apart, degrees_on_page }
import ./svg { Point }

pub fn velocity(speed: F64, degrees: F64) -> Vector {
  vec2(degrees.to_radians().sin(), degrees.to_radians().cos()).scale(speed)
}

// Takes each reading's speed and bearing. Still water at each end gives each of them a whole hour.
pub fn hourly_site(flows: [(F64, F64)], flood: F64? = none) -> Survey {
  var readings: List<record.Reading> = [reading(0, 0.0, 0.0)]
  for (speed, degrees) in (copy flows) + [(0.0, 0.0)] {
    readings.push(reading(60 * readings.size, speed, degrees))
  }

  Survey(Record(readings), [], flood.map(flooding_toward) else usual_settings)
}

// A river runs toward 070°, through a turbine that starts at 0.5 m/s and makes 100 kW from 1 to 3.
pub fn river_site(speed: F64, days: Int = 30) -> Survey {
  measured = Record(half_hours(0, days).map(minute => reading(minute, speed, 70.0)))
  with_turbine(measured, [])
}

pub fn with_turbine(measured: Record, listed: [Rhythm]) -> Survey {
  plan = Plan { curve: power_curve.parse("speed,kw\n0.5,0\n1,100\n3,100"), year: 2027 }
  Survey(measured, listed, Settings { ..usual_settings, plan })
}

// One rhythm's flow. Its least speed is negative if it turns anticlockwise.
pub data Tide { name: Text, hours: Int, major: F64, minor: F64, degrees: F64 }

// Measures these tides for ten days. A rhythm that has to be dropped is listed before them, so that
// a tide's position among the fitted isn't its position in the list.
pub fn tidal_site(steady: Vector, tides: [Tide], flood: F64) -> Survey {
  measured = measure(half_hours(0, 10), hours => {
    var flow = steady
    for tide in tides {
      phase = tau * hours / F64(tide.hours) - 1.0
      flow += velocity(tide.major * phase.cos(), tide.degrees)
      flow += velocity(tide.minor * phase.sin(), tide.degrees + 90.0)
    }

    flow
  })

  var listed: List<Rhythm> = [Rhythm { name: "yearly", period: 8766h }]
  for tide in tides {
    listed.push(Rhythm { name: tide.name, period: 1h * tide.hours })
  }

  Survey(measured, listed, flooding_toward(flood))
}

// Expects the outline of this colour to be the tide's whole ellipse, and any arrow to follow it.
pub fn Tide.expect_drawn(self, drawing: Drawing, colour: Str, middle: Point, pixel: F64) {
  outline = drawing.one("polygon", "ellipse {colour}").points()

  // With each axis scaled to 1, the outline goes once round a unit circle.
  circle = outline.map(point => {
    flow = vec2(point.x - middle.x, middle.y - point.y).scale(pixel)
    vec2(
      flow.dot(velocity(1.0 / @major, @degrees)),
      flow.dot(velocity(1.0 / @minor, @degrees + 90.0)),
    )
  })

  var area = 0.0
  for i, point in circle {
    expect point.length().is_near(1.0, 0.015)
    area += point.cross(circle[(i + 1) % circle.size]) / 2.0
  }

  expect area.abs().is_near(tau / 2.0, 0.02)

  for arrow in drawing.all("polygon", "solid {colour}") {
    corners = arrow.points()
    at = (corners[0] + corners[1] + corners[2]).scale(1.0 / 3.0)
    expect outline.any(point => (point - at).length() < 5.0)

    onward = degrees_on_page(middle, at) + if @minor > 0.0 { 90.0 } else { -90.0 }
    expect degrees_apart(arrow.pointing(), onward) < 20.0
  }
}
