import ./samples { taken_at }

test "a reading's weight goes by that time, which is doubled for the first and the last" {
  weights = taken_at([0, 10, 20, 200]).weights
  expect weights.map(weight => weight.to_fixed(3)).join(" ") == "1.000 1.000 3.500 6.000"
}

test "evenly spaced readings each count exactly once" (count: u8, milliseconds: u32) {
  step = 1ms * (1 + Int(milliseconds))
  readings = List.filled_by(2 + Int(count), i => {
    Reading { time: Moment.epoch() + step * i, speed: 1.0, toward: bearing.north }
  })

  expect Record(readings).weights == List.filled(readings.size, 1.0)
}
