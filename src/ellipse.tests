import vectors { vec2 }

test "a flow that goes north and then east turns clockwise" {
  shape = Ellipse { cosine: vec2(0.0, 1.0), sine: vec2(2.0, 0.0) }
  expect shape.is_clockwise()
  expect not Ellipse { cosine: shape.sine, sine: shape.cosine }.is_clockwise()
  expect "{shape.axis()}" == "090.0°"
}

test "the axes are the fastest and slowest points of the path" (a: i8, b: i8, c: i8, d: i8) {
  shape = Ellipse { cosine: vec2(F64(a), F64(b)), sine: vec2(F64(c), F64(d)) }
  for degrees in 0..360 {
    speed = shape.at(F64(degrees).to_radians()).length()
    expect shape.minor() - 1e-9 <= speed <= shape.major() + 1e-9
  }
}
