import ../record { Record }
import ../samples { flooding_toward, reading, usual_settings }
import ./reader { Drawing, degrees_apart, leading_number }
import ./sites { hourly_site, river_site }

// No two of this site's figures are alike, and its energy falls off faster on one side of the best
// heading than on the other. The expected figures were worked out apart from the program.
const lopsided = [
  (1.0, 90.0),
  (2.0, 30.0),
  (0.5, 70.0),
  (1.8, 265.0),
  (0.6, 200.0),
  (0.2, 140.0),
  (0.0, 0.0),
]

fn drawn(site: Survey) -> Drawing { Drawing(draw(site, vec2(1200.0, 0.0)).xml()) }

fn plain_share(heading: F64) -> F64 {
  var captured = 0.0, available = 0.0
  for (speed, degrees) in lopsided {
    captured += (speed * (degrees - heading).to_radians().cos()).abs().powi(3)
    available += speed.powi(3)
  }

  captured / available
}

test "the heading comes with its energy, and that energy's share of all there was" {
  prose = drawn(hourly_site(lopsided)).prose()
  expect prose.contains(
    "051.9° / 231.9° On this axis, 5.4 kWh flowed through each m² of a two-way rotor. "
      + "That's 69.5% of what it would get by turning to face the flow."
  )
  expect drawn(hourly_site(lopsided, 240.0)).one("text", "turbine").words == "231.9° / 051.9°"
}

// Water at a steady 2 m/s carries 4.1 kW through each m².
fn steady_site(minutes: [Int]) -> Survey {
  measured = Record(minutes.map(minute => reading(minute, 2.0, 60.0)))
  Survey(measured, [], usual_settings)
}

test "the energy of bursts three hours apart isn't passed off as the whole record's" {
  prose = drawn(steady_site(List.filled_by(161, i => i / 2 * 180 + i % 2))).prose()
  expect prose.contains("333.5 kWh")
  expect prose.contains("Gaps are left out, so that energy is for 3.39 of the 10.00 days.")
}

test "whenever the readings were taken, the energy is right for the days that it's said to be for" (
  waits: List<u8>,
) {
  var minutes: List<Int> = [0, 10]
  for wait in waits { minutes.push(minutes[minutes.size - 1] + 1 + 5 * Int(wait)) }

  prose = drawn(steady_site(minutes)).prose()
  whole_record = F64(minutes[minutes.size - 1]) / 1440.0
  days = prose.cut_text("that energy is for ").1.map(leading_number) else whole_record
  energy = leading_number(prose.cut_text("On this axis, ").1 else panic("the water moves"))
  expect (energy / 4.1 / 24.0).is_near(days, 0.011)  // Days have two places, and kWh have one.
}

// Returns the height of the grid line that has this label.
fn level(drawing: Drawing, words: Str) -> F64 {
  beside = drawing.label(words).middle().y
  grid = drawing.all("polyline", "grid").map(line => line.points())
  line = grid.first_where(ends => ends.all(end => end.y.is_near(beside, 1.0)))
    else panic("no line is level with {words}")
  line[0].y
}

fn expect_curve(drawing: Drawing, share_at: fn(F64) -> F64) {
  (bottom, half, top) = (level(drawing, "0%"), level(drawing, "50%"), level(drawing, "100%"))
  expect top < half < bottom and half - top == bottom - half

  [left, middle, right] = drawing.all("text", "middle") else panic("there are three headings")
  best = leading_number(middle.words)
  expect best == leading_number(drawing.one("text", "turbine").words)
  expect degrees_apart(leading_number(left.words), best - 60.0) < 1e-9
  expect degrees_apart(leading_number(right.words), best + 60.0) < 1e-9

  degrees_per_pixel = 120.0 / (right.position().x - left.position().x)
  curve = drawing.one("polyline", "turbine").points()
  headings = curve.map(point => best + (point.x - middle.position().x) * degrees_per_pixel)
  expect (headings[curve.size - 1] - headings[0]).is_near(180.0, 0.2)

  peak = drawing.one("circle", "turbine").position()
  expect peak.x == middle.position().x and curve.has(peak)
  for i, point in curve {
    expect ((bottom - point.y) / (bottom - top)).is_near(share_at(headings[i]), 0.002)
    expect point.y >= peak.y
  }
}

test "read by its own axes, the curve gives each heading's share of the energy" {
  expect_curve(drawn(hourly_site(lopsided, each(60.0, 240.0))), plain_share)
}

test "with a turbine, the curve gives each heading's yield as a share of the best" {
  expect_curve(drawn(river_site(0.9)), heading => {
    max(0.9 * (heading - 70.0).to_radians().cos().abs() - 0.5, 0.0) / 0.4
  })
}

test "with a turbine, the heading comes with its yield and any warning, and not with the energy" {
  (days, note) =
    each((30, ""), (20, "Warning: the record is under 28 days, so this yield is rough. "))
  prose = drawn(river_site(2.0, days)).prose()
  expect prose.contains(
    "010.0° / 190.0° On this axis, this turbine would yield 876.0 MWh in 2027. {note}0%"
  )
  expect not prose.contains("kWh") and not prose.contains("energy")
}

test "a turbine that yields nothing doesn't make the water still" {
  drawing = drawn(river_site(0.4, days: 20))
  expect drawing.prose().contains("None: this turbine would yield nothing in 2027. Warning: ")
  expect not drawing.prose().contains("never moves") and drawing.all("polyline").is_empty()
}

test "each stream has its own bearing, count, share and peak" {
  prose = drawn(hourly_site(lopsided, 60.0)).prose()
  expect prose.ends_with(
    "Flood toward 052.4° 3 readings (33.3%), peak 2.00 m/s "
      + "Ebb toward 250.2° 2 readings (22.2%), peak 1.80 m/s "
      + "Slack, up to 0.25 m/s 4 readings (44.4%) "
      + "17.8° from opposite Flood and ebb are 162.2° apart."
  )
}

test "a stream's bearing goes by time, and its count and share go by readings" {
  // These stand for 10, 10, 35 and 60 minutes.
  flows = [(0, 90.0), (10, 270.0), (20, 60.0), (200, 120.0)]
  measured = Record(flows.map(((minute, degrees)) => reading(minute, 1.0, degrees)))
  prose = drawn(Survey(measured, [], flooding_toward(60.0))).prose()
  expect prose.contains("Flood toward 097.7° 3 readings (75.0%), peak 1.00 m/s")
  expect prose.contains("Ebb toward 270.0° 1 reading (25.0%), peak 1.00 m/s")
}

test "the chart says which stream it took for the flood" {
  (degrees, side) = each((0, "northward"), (1, "eastward"), (179, "eastward"))
  prose = drawn(hourly_site([(2.0, F64(degrees + 180)), (1.0, F64(degrees))])).prose()
  expect prose.contains("Flood toward {degrees.zero_pad(3)}.0°")
  expect prose.contains("The flood is assumed to be the {side} stream.")
}
