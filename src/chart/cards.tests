import ./reader { Drawing }
import ./sites { Tide, tidal_site, velocity }

fn drawn(site: Survey) -> Drawing {
  var at = vec2(0.0, 0.0)
  Drawing(draw(site, edit at, 1160.0).xml())
}

const east_west = Tide { name: "A", hours: 12, major: 2.0, minor: 0.5, degrees: 90.0 }
const still = vec2(0.0, 0.0)

test "the steady flow's bearing is where its water goes" {
  degrees = each(30, 120, 200, 315)
  prose = drawn(tidal_site(velocity(0.8, F64(degrees)), [east_west], 90.0)).prose()
  expect prose.contains("the steady flow, 0.800 m/s toward {degrees.zero_pad(3)}.0°.")
}

test "a flow that's only rounding error is given no bearing" {
  absent = Tide { name: "B", hours: 25, major: 0.0, minor: 0.0, degrees: 0.0 }
  prose = drawn(tidal_site(still, [east_west, absent], 90.0)).prose()
  expect prose.contains("the steady flow, which is nil.")
  expect prose.ends_with("B (25.00 h) fastest 0.000 m/s slowest 0.000 m/s")
}

test "a flow of a millimetre a second has a bearing" {
  faint = Tide { ..east_west, major: 0.001, minor: 0.0 }
  prose = drawn(tidal_site(velocity(0.001, 270.0), [faint], 90.0)).prose()
  expect prose.contains("the steady flow, 0.001 m/s toward 270.0°.")
  expect prose.contains("fastest 0.001 m/s slowest 0.000 m/s toward 090.0° / 270.0°")
}

test "each card gives its own rhythm's figures and ellipse, with the flood's end first" {
  tides = [
    Tide { name: "A", hours: 12, major: 2.0, minor: 0.5, degrees: 60.0 },
    Tide { name: "B", hours: 25, major: 0.9, minor: -0.3, degrees: 110.0 },
  ]
  (flood, first, second) = each(
    (60.0, "060.0° / 240.0°", "110.0° / 290.0°"),
    (240.0, "240.0° / 060.0°", "290.0° / 110.0°"),
  )
  drawing = drawn(tidal_site(velocity(0.3, 200.0), tides, flood))
  expect drawing.prose().ends_with(
    "A (12.00 h) fastest 2.000 m/s slowest 0.500 m/s toward {first} turns clockwise "
      + "B (25.00 h) fastest 0.900 m/s slowest 0.300 m/s toward {second} turns anticlockwise"
  )

  for k, tide in tides {
    colour = "rhythm{k}"
    ring = drawing.all("circle", "grid")[k]
    tide.expect_drawn(drawing, colour, ring.position(), tide.major / ring.number("r"))
    expect drawing.all("polygon", "solid {colour}").size == 1
    expect drawing.one("text", colour).words.starts_with(tide.name)
  }
}

test "only an ellipse that's all but flat runs back and forth" {
  (minor, words) = each(
    (0.0, "runs back and forth"),
    (0.018, "runs back and forth"),
    (0.022, "turns clockwise"),
    (-0.022, "turns anticlockwise"),
  )
  expect drawn(tidal_site(still, [Tide { ..east_west, minor }], 90.0)).prose().ends_with(words)
}
