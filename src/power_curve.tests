import vectors { vec2 }

const sample = "speed,kw\n0.7,4\n1,12\n1.5,42\n2,100\n4,100\n"
const east = vec2(1.0, 0.0)

test "power is zero below the first row, straight between rows, and zero above the last" {
  (speed, power) = each(
    (0.0, 0.0),
    (0.699, 0.0),
    (0.7, 4.0),
    (1.25, 27.0),
    (2.0, 100.0),
    (4.0, 100.0),
    (4.001, 0.0),
    (60.0, 0.0),
  )
  expect parse(sample).power(vec2(speed * each(1.0, -1.0), 0.0), east) == power
}

test "power goes by the flow along the axis, and shutting down by the whole speed" {
  expect parse(sample).power(vec2(1.5, 3.7), east) == 42.0
  expect parse(sample).power(vec2(1.5, 3.8), east) == 0.0
  expect parse(sample).power(vec2(0.6, 3.0), east) == 0.0
}

test "rounding error neither starts nor stops a turbine" {
  error = each(-1e-13, 1e-13)
  expect parse(sample).power(vec2(0.7 + error, 0.0), east) == 4.0
  expect parse(sample).power(vec2(4.0 + error, 0.0), east) == 100.0
  expect parse("speed,kw\n1,0\n2,100").power(vec2(1.0 + error, 0.0), east) == 0.0
}

test "a curve may fall, and its greatest power needn't be its last" {
  curve = parse("speed,kw\n0,0\n2,100000\n50,40000\n")
  expect curve.greatest == 100_000.0 and curve.power(vec2(26.0, 0.0), east) == 70_000.0
}

test "columns are found by name" {
  curve = parse("kW,note, Speed\r\n0,cut-in,0.5\r\n30,rated, 1.5\r\n")
  expect curve.power(east, east) == 15.0
}

test "a curve that breaks a rule is refused, with its line if it has one" {
  (rows, message) = each(
    ("", "a power curve needs at least two rows"),
    ("1,5", "a power curve needs at least two rows"),
    ("1,0\n2,0", "a power curve needs a power above zero"),
    ("0.7,4\n2,100\n2,90", "line 4: the speed must be above that of the row before"),
    ("2,4\n1,5", "line 3: the speed must be above that of the row before"),
  )
  expect parse("speed,kw\n{rows}") fails Invalid { message: found } and found == message
}

test "a blank or impossible value is refused" {
  expect parse("speed,kw\n0,1\n{each("", "-1", "50.001", "NaN", "fast")},1") fails Invalid {
    message: "line 3: the speed must be from 0 to 50 metres a second",
  }

  expect parse("speed,kw\n0,1\n1,{each("", "-1", "100000.1", "NaN", "inf")}") fails Invalid {
    message: "line 3: the power must be from 0 to 100000 kW",
  }

  expect parse("speed,power\n0,1\n1,1") fails Invalid {
    message: "the first row must name a column \"kw\"",
  }
}
