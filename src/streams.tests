import math
import ./samples { half_hours, measure, reading }

fn degrees(angle: F64) -> Bearing { Bearing.from_degrees(angle) }

test "a flood either side of north averages to north, and not south" {
  measured = Record([
    reading(0, 2.0, 350.0),
    reading(1, 2.0, 10.0),
    reading(2, 0.25, 90.0),
    reading(3, 1.5, 165.0),
  ])
  sorted = Streams(measured, flood_side(measured, degrees(330.0)), 0.25)
  expect (sorted.flood.size, sorted.ebb.size, sorted.slack.size) == (2, 1, 1)
  expect sorted.direction(:flood) == degrees(0.0)
  expect sorted.direction(:ebb) == degrees(165.0)
  expect misalignment(degrees(0.0), degrees(165.0)) == -150
}

test "a strong reading counts for more than a weak one in its stream's bearing" {
  // The flood adds up to 3 east and 4 north, and the ebb to 1 west and 0.5 south.
  flood = [reading(0, 3.0, 90.0), reading(1, 3.5, 0.0), reading(5, 0.5, 0.0)]
  others = [reading(2, 1.0, 270.0), reading(3, 0.5, 180.0), reading(4, 0.25, 120.0)]
  sorted = Streams(Record((copy flood[..]) + others), degrees(45.0), 0.25)
  expect sorted.direction(:flood) == degrees(36.9)
  expect sorted.direction(:ebb) == degrees(243.4)
}

test "the tide's axis is where the velocity varies most, or the flow's line if it hardly varies" (
  flows: List<(u8, u16, u8)>,
) {
  readings = samples.drawn_readings(flows)
  axis = flood_side(Record(readings), none)
  steady = vec2(mean_along(readings, axis.tenths), mean_along(readings, axis.tenths + 900))
  if 100.0 * (variance_along(readings, 0) + variance_along(readings, 900))
      < steady.length_squared() {
    expect steady.y.abs() < steady.x.abs() * 0.000_873  // That's 0.05°.
    return
  }

  most = variance_along(readings, axis.tenths)
  for angle in 0..180 {
    expect variance_along(readings, 10 * angle) <= most * 1.000_001  // The axis is rounded to 0.1°.
  }
}

fn speed_along(one: Reading, tenths: Int) -> F64 {
  one.speed * (F64(one.toward.tenths - tenths) / 10.0).to_radians().cos()
}

fn mean_over_time(readings: [Reading], value: fn(Reading) -> F64) -> F64 {
  shares = samples.shares_of_time(readings)
  math.sum(List.filled_by(readings.size, i => shares[i] * value(readings[i])))
}

fn mean_along(readings: [Reading], tenths: Int) -> F64 {
  mean_over_time(readings, one => speed_along(one, tenths))
}

fn variance_along(readings: [Reading], tenths: Int) -> F64 {
  mean_square = mean_over_time(readings, one => speed_along(one, tenths).powi(2))
  mean_square - mean_along(readings, tenths).powi(2)
}

test "the flood is the eastward stream unless a rough bearing says otherwise" {
  measured = Record([reading(0, 2.0, 300.0), reading(1, 1.0, 120.0)])
  expect flood_side(measured, none) == degrees(120.0)
  expect flood_side(measured, degrees(20.0)) == degrees(300.0)
  expect flood_side(measured, degrees(20.1)) fails AcrossTheTide { axis: degrees(120.0) }
}

test "a strong steady current across the tide doesn't turn its axis" {
  measured = measure(half_hours(0, 3), hours => vec2((hours / 2.0).sin(), 2.0))
  expect flood_side(measured, none) == degrees(90.0)
}

test "a tide of under a tenth of the steady flow doesn't set the axis" {
  (swing, axis) = each((0.19, 0.0), (0.21, 90.0))
  measured = measure([0, 360], hours => vec2(if hours == 0.0 { swing } else { -swing }, 2.0))
  expect flood_side(measured, none) == degrees(axis)
}

test "an hour's eddy doesn't give a river a tide, however often it's read" {
  step = each(1, 2, 10, 30)
  minutes = List.filled_by(60 / step, i => i * step - 60) + half_hours(0, 3)
  measured = measure(minutes, hours => {
    vec2(if hours >= 0.0 { 0.0 } else if hours < -0.5 { 1.0 } else { -1.0 }, 2.0)
  })

  expect flood_side(measured, none) == degrees(0.0)
}

test "a river that wavers by a few degrees is one stream" {
  measured = Record([reading(0, 1.5, 87.0), reading(10, 1.5, 93.0)])
  expect flood_side(measured, each(none, degrees(90.0))) == degrees(90.0)
}

// The noise is up to 3.2° and 5%, and there may be none.
test "any steady flow is one stream, which is the flood if the user says so or it goes east" (
  toward: Bearing,
  strength: u8,
  noise: List<(i8, i8)>,
) {
  speed = 0.3 + F64(strength) / 50.0
  var readings = List<Reading>()
  for (veer, surge) in noise + [(0, 0), (0, 0)] {
    angle = F64(toward.tenths) / 10.0 + F64(veer) / 40.0
    readings.push(reading(readings.size, speed * (1.0 + F64(surge) / 2560.0), angle))
  }

  measured = Record(readings)
  told = Streams(measured, flood_side(measured, toward), 0.25)
  expect told.flood == readings

  assumed = Streams(measured, flood_side(measured, none), 0.25)
  goes_east = told.direction(:flood) is some(flow) and flow.tenths < 1800
  expect assumed.readings(if goes_east { :flood } else { :ebb }) == readings
}

test "still water has no tide for a rough bearing to be across" {
  measured = Record([reading(0, 0.0, 0.0), reading(10, 0.0, 0.0)])
  expect flood_side(measured, degrees(90.0)) == degrees(90.0)
}

test "still water is slack, and has no flood or ebb" {
  sorted = Streams(Record([reading(0, 0.0, 10.0), reading(1, 0.0, 200.0)]), degrees(0.0), 0.0)
  expect sorted.direction(each(Stream.flood, Stream.ebb)) is none
}

test "naming the other side as the flood swaps the streams, even square to the axis" {
  measured = Record(List.filled_by(36, i => reading(i, 1.0, F64(i * 10))))
  one = Streams(measured, degrees(40.0), 0.25)
  other = Streams(measured, degrees(220.0), 0.25)
  expect one.flood == other.ebb and one.ebb == other.flood
}
