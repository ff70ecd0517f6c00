import ./samples { taken_at }

test "a reading stands for half of the time to each neighbour, up to an hour or the usual step" {
  expect hours_per_reading(taken_at([0, 15, 30, 45, 90, 600]).steps())
    == [0.125, 0.25, 0.25, 0.5, 0.875, 0.5]
  expect hours_per_reading(taken_at([0, 60, 240, 420, 6000]).steps()) == [0.5, 2.0, 3.0, 3.0, 1.5]
}
