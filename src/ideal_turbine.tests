import ./samples { reading }

test "an hour at 2 m/s carries 4.1 kWh/m², and an eighth of that at 60° off" {
  energy = Energy(Record([reading(0, 2.0, 70.0), reading(60, 2.0, 250.0)]))
  expect energy.available.is_near(4.1, 1e-9)
  expect energy.at(Bearing.from_degrees(130.0)).is_near(4.1 / 8.0, 1e-9)
  expect energy.best_heading(north) == Bearing.from_degrees(70.0)
  expect energy.best_heading(north.opposite()) == Bearing.from_degrees(250.0)
}

test "the heading splits equal streams, and leans toward a stronger one" {
  equal = Energy(Record([reading(0, 2.0, 350.0), reading(60, 2.0, 190.0)]))
  expect equal.best_heading(north) == north

  unequal = Energy(Record([reading(0, 2.0, 350.0), reading(60, 1.0, 190.0)]))
  expect unequal.best_heading(north) == Bearing.from_degrees(352.0)
}

test "a burst of readings doesn't outvote the rest, and a gap isn't filled in" {
  burst = List.filled_by(60, minute => reading(minute, 2.0, 90.0))
  hourly = [1, 2, 3, 500].map(hour => reading(hour * 60, 2.0, 0.0))
  energy = Energy(Record(burst + hourly))
  expect energy.best_heading(north) == north
  expect energy.available.is_near(4.0 * 4.1, 1e-9)
}

test "in a tie, the axis that comes first clockwise from north wins" {
  energy = Energy(Record([reading(0, 2.0, 120.0), reading(60, 2.0, 210.0)]))
  expect energy.at(Bearing.from_degrees(30.0)) == energy.at(Bearing.from_degrees(120.0))
  expect energy.best_heading(Bearing.from_degrees(130.0)) == Bearing.from_degrees(210.0)
}

test "still water has no best heading" {
  expect Energy(Record([reading(0, 0.0, 0.0), reading(9, 0.0, 0.0)])).best_heading(north) is none
}

test "no heading does better, by a plain sum over the readings" (flows: List<(u8, u16)>) {
  // Still water at each end gives every other reading a whole hour.
  var readings: List<record.Reading> = [reading(0, 0.0, 0.0), reading(60, 1.0, 0.0)]
  for (speed, tenths) in flows + [(0, 0)] {
    readings.push(reading(readings.size * 60, F64(speed) / 50.0, F64(tenths) / 10.0))
  }

  energy = Energy(Record(readings))
  best = energy.best_heading(north) else panic("the water moves")
  for degrees in 0..360 {
    var plain = 0.0
    for one in readings {
      through = one.speed * (F64(one.toward.tenths) / 10.0 - F64(degrees)).to_radians().cos()
      plain += 0.5125 * (through * through * through).abs()
    }

    expect (energy.at(Bearing.from_degrees(F64(degrees))) - plain).abs() < 1e-6
    expect plain < energy.at(best) + 1e-6
  }
}
