import math { tau }
import time
import vectors { vec2 }
import ./samples { half_hours, m2, measure, reading, s2 }

fn in_river(speed: F64, rows: Str, flood: F64 = 60.0) -> Forecast {
  measured = Record(half_hours(0, 30).map(minute => reading(minute, speed, 70.0)))
  plan = Plan { curve: power_curve.parse("speed,kw\n{rows}"), year: 2027 }
  Forecast(plan, measured, Fit(measured, [m2]), Bearing.from_degrees(flood))
}

test "a turbine faces along a river, by its end on the flood's side" {
  (flood, heading) = each((60.0, 70.0), (200.0, 250.0))
  made = in_river(1.5, "1,0\n2,100", flood)
  expect made.heading == Bearing.from_degrees(heading)
  expect (made.production.total(), made.capacity_factor()) == (438.0, 0.5)
}

test "a river at just the first or the last row's speed generates all year" {
  made = in_river(1.3, each("1.3,100\n2,100", "1,0\n1.3,100"))
  expect made.heading == Bearing.from_degrees(70.0) and made.production.total() == 876.0
}

test "in a tie, on a flat top or between two peaks, the first axis clockwise from north wins" {
  // 1 m/s flows along 010° and along 130°.
  made = in_river(2.0, each("0,0\n1,100\n3,100", "0,0\n1,100\n3,0"))
  expect made.heading == Bearing.from_degrees(10.0)
  expect made.yields.at(Bearing.from_degrees(130.0)) == made.production.total()
}

test "a record that's all zeros gives no yield" {
  expect in_river(0.0, "1,0\n2,100") fails trust.Refusal.stalled(began) and began == Moment.epoch()
}

test "water that's all but still, too slow or too fast gives no heading" {
  made = in_river(each(0.001, 1.0, 2.001), "1,0\n2,100")
  expect made.heading is none and made.production.longest_lull_minutes() == 525_600
}

// A plain reading of README.md, which shares nothing with the program but the fit's coefficients.
fn plain_months(
  found: Fit,
  start: Moment,
  rows: [(F64, F64)],
  year: Int,
  degrees: F64,
) -> List<F64> {
  var months = List.filled(12, 0.0)
  var now = time.parse("{year}-01-01T00:00:00Z") else panic("the year has four digits")
  while time.date(now).year == year {
    var flow = found.steady
    for one in found.fitted {
      radians = tau * ((now - start).float_seconds() / one.rhythm.period.float_seconds() % 1.0)
      flow += one.ellipse.cosine.scale(radians.cos()) + one.ellipse.sine.scale(radians.sin())
    }

    along = (flow.x * degrees.to_radians().sin() + flow.y * degrees.to_radians().cos()).abs()
    for i in 1..rows.size {
      ((slow, low), (fast, high)) = (rows[i - 1], rows[i])
      if slow <= along < fast and flow.length() <= rows[rows.size - 1].0 {
        kilowatts = (low * (fast - along) + high * (along - slow)) / (fast - slow)
        months[time.date(now).month - 1] += kilowatts / 6.0 / 1000.0
      }
    }

    now += 10m
  }

  months
}

test "by a plain model, each month's yield is right, and no heading does better" {
  (year, rows) = each(
    (1900, [(0.7, 4.0), (1.0, 12.0), (2.0, 100.0), (4.0, 100.0)]),
    (2028, [(0.5, 0.0), (0.8, 0.0), (1.2, 30.0), (2.2, 30.0)]),
    (2200, [(0.0, 5.0), (0.6, 90.0), (1.1, 10.0), (2.5, 40.0)]),
  )
  measured = measure(half_hours(3, 33), hours => {
    (moon, sun) = (tau * hours / 12.42 - 1.0, tau * hours / 12.0)
    vec2(0.2 + 2.0 * moon.cos() + 0.4 * sun.sin(), -0.1 + 0.5 * moon.sin() + 0.7 * sun.cos())
  })

  found = Fit(measured, [m2, s2])
  curve = power_curve.parse("speed,kw\n" + rows.map(row => "{row.0},{row.1}").join("\n"))
  made = Forecast(Plan { curve, year }, measured, found, north)
  best = made.heading else panic("the tide turns each of these turbines")
  for turn in [0, -1, 1, 150, 450, 900, 1350] {
    heading = best.turned(turn)
    months = plain_months(found, measured.start(), rows, year, F64(heading.tenths) / 10.0)
    expect made.yields.at(heading).is_near(months.sum(), 1e-6)
    expect months.sum() < made.production.total() + 1e-6
    if turn != 0 { continue }

    for i, plain in months { expect made.production.in_month(i + 1).is_near(plain, 1e-6) }
  }
}
