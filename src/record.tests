import ./samples { half_hours }

fn taken_at(minutes: [Int]) -> Record {
  Record(minutes.map(minute => samples.reading(minute, 1.0, 0.0)))
}

test "a gap counts toward the length if it's at most five times the shorter visit" {
  (gap_minutes, length) = each((5 * 1440, 24h * 13), (5 * 1440 + 1, 24h * 8))
  week = half_hours(-7, 0) + [0]
  day = (half_hours(0, 1) + [1440]).map(minute => minute + gap_minutes)
  order = each(1, -1)
  expect taken_at((week + day).map(minute => order * minute)).length_without_strays() == length
}

test "a reading stands for half of the time to each neighbour, up to an hour or the usual step" {
  expect taken_at([0, 15, 30, 45, 90, 600]).hours_covered() == [0.125, 0.25, 0.25, 0.5, 0.875, 0.5]
  expect taken_at([0, 60, 240, 420, 6000]).hours_covered() == [0.5, 2.0, 3.0, 3.0, 1.5]
}

test "a reading's weight goes by that time, which is doubled for the first and the last" {
  weights = taken_at([0, 10, 20, 200]).weights
  expect weights.map(weight => weight.to_fixed(3)).join(" ") == "1.000 1.000 3.500 6.000"
}

test "evenly spaced readings each count exactly once" (count: u8, milliseconds: u32) {
  step = 1ms * (1 + Int(milliseconds))
  readings = List.filled_by(2 + Int(count), i => {
    Reading { time: Moment.epoch() + step * i, speed: 1.0, toward: bearing.north }
  })

  expect Record(readings).weights == List.filled(readings.size, 1.0)
}
