test "a bearing is clockwise from north, and points where the water goes" {
  expect "{Bearing.of_flow(vec2(0.0, 2.0))}" == "000.0°"
  expect "{Bearing.of_flow(vec2(2.0, 0.0))}" == "090.0°"
  expect "{Bearing.of_flow(vec2(0.0, -2.0))}" == "180.0°"
  expect "{Bearing.of_flow(vec2(-3.0, 4.0))}" == "323.1°"
}

test "every bearing survives being turned into a velocity, or into text, and back" {
  for tenths in 0..full_turn {
    toward = north.turned(tenths)
    expect Bearing.of_flow(toward.unit().scale(2.5)) == toward
    expect Bearing.read("{toward}") == toward
  }
}

test "360 is north, and nothing beyond the compass is read" {
  expect Bearing.read(each("0", "360", "359.96")) == north
  expect Bearing.read(each("-1", "360.1", "999", "NaN", "NE", "")) is none
}

test "angles are measured the short way across north" {
  expect Bearing.from_degrees(350.0).turn_to(Bearing.from_degrees(10.0)) == 200
  expect Bearing.from_degrees(10.0).turn_to(Bearing.from_degrees(350.0)) == -200
}
