// These tests read the compass as a user would, by its rim and the speed that's written there.
import ../samples
import ../speeds { ReadingSpeed }
import ./reader { Drawing, degrees_apart, degrees_on_page, leading_number }
import ./sites { Tide, hourly_site, river_site, tidal_site, velocity }

data Plot { drawing: Drawing, middle: Point, rim: F64, rim_speed: F64 }

fn Plot.new(site: Survey) -> Plot {
  drawing = Drawing(draw(site).xml())
  rim = drawing.one("circle", "panel")
  [speed] = drawing.all("text").filter(text => text.words.ends_with(" m/s"))
    else panic("only the rim's speed has a unit")
  Plot {
    middle: rim.position(),
    rim: rim.number("r"),
    rim_speed: leading_number(speed.words),
    drawing,
  }
}

// The speed that one pixel stands for.
fn Plot.pixel(self) -> F64 { @rim_speed / @rim }

fn Plot.velocity_at(self, at: Point) -> Vector {
  vec2(at.x - @middle.x, @middle.y - at.y).scale(@pixel())
}

// Returns how far a point is from a bearing, in degrees.
fn Plot.degrees_off(self, at: Point, degrees: F64) -> F64 {
  degrees_apart(degrees_on_page(@middle, at), degrees)
}

test "the dial has north at the top, and runs clockwise" {
  plot = Plot(hourly_site([]))
  names = "N 030° 060° E 120° 150° S 210° 240° W 300° 330°".words().list()
  for i, name in names {
    expect plot.degrees_off(plot.drawing.label(name).middle(), 30.0 * F64(i)) < 0.1
  }
}

test "each ring is labelled with its speed, and the rim is just beyond the fastest reading" {
  (fastest, rim_speed) = each((0.025, 0.03), (0.24, 0.25), (1.1, 1.2), (2.0, 2.5), (9.0, 10.0))
  plot = Plot(hourly_site([(fastest, 60.0)]))
  expect plot.rim_speed == rim_speed

  rings = plot.drawing.all("circle", "grid")
  speeds = plot.drawing.all("text", "small halo")
  expect rings.size >= 2 and speeds.size == rings.size + 1
  for i, ring in rings {
    speed = leading_number(speeds[i].words)
    expect ring.position() == plot.middle
    expect ring.number("r").is_near(speed / plot.pixel(), 0.1)
    expect plot.velocity_at(speeds[i].middle()).length().is_near(speed, plot.pixel())
  }
}

// Pairs each reading with the nearest dot of its stream, and expects no dot to be left over.
fn expect_cloud_shows(site: Survey) {
  plot = Plot(site)
  sorted = site.streams
  for (name, readings) in [("flood", sorted.flood), ("ebb", sorted.ebb), ("slack", sorted.slack)] {
    var unmatched = List<Vector>()
    for dot in plot.drawing.all("circle", "cloud {name}") {
      expect dot.number("r") >= 1.0 and dot.number("fill-opacity") >= 0.05
      expect (dot.position() - plot.middle).length() < plot.rim + 1.0
      count = dot.attributes["data-readings"].to_int() else panic("each dot has a count")
      unmatched.grow_by(count, plot.velocity_at(dot.position()))
    }

    for reading in readings {
      flow = velocity(reading.speed, F64(reading.toward.tenths) / 10.0)
      nearest = unmatched.find_min_by(dot => (dot - flow).length()) else panic("a dot is missing")
      expect (unmatched.swap_remove(nearest) - flow).length() < plot.pixel()
    }

    expect unmatched.is_empty()
  }
}

test "each reading's dot lies where its water is going, all round the compass" {
  flows = List.filled_by(72, i => (0.1 + F64(i) / 30.0, 5.0 * F64(i)))
  expect_cloud_shows(hourly_site(flows + [(2.0, 60.0), (2.0, 60.0)]))
}

test "any reading's dot lies where its water is going" (flows: List<(ReadingSpeed, Bearing)>) {
  expect_cloud_shows(hourly_site(flows.map(flow => (F64(flow.0), F64(flow.1.tenths) / 10.0))))
}

test "a lone reading among millions still shows, and a crowd is darker" {
  lone = samples.reading(0, 1.0, 250.0)
  crowd = List.filled(1000, samples.reading(0, 1.0, 60.0))
  drawn = Drawing(dots(crowd + [lone], Scale { step: 1.0, rings: 2 }, 0.001).xml())
  expect drawn.shapes.map(dot => dot.number("fill-opacity")) == [0.63, 0.05]  // 0.63 is 1 - 1/e.
}

test "a short record's dots are solid, and a long one's are fainter" {
  (count, opacity) = each((10, 1.0), (4800, 0.5))
  plot = Plot(hourly_site(List.filled(count - 3, (2.0, 60.0)) + [(2.0, 240.0)]))
  expect plot.drawing.one("circle", "cloud ebb").number("fill-opacity") == opacity
}

test "each stream's arrow, arrowhead and label are where its water goes" {
  (flood, ebb) = each((60, 250), (150, 315), (200, 5), (350, 175))
  plot = Plot(hourly_site([(2.0, F64(flood)), (1.5, F64(ebb))], F64(flood)))
  for (name, title, degrees) in [("flood", "Flood", flood), ("ebb", "Ebb", ebb)] {
    shaft = plot.drawing.one("polyline", "arrow {name}").points()
    expect shaft[0] == plot.middle and plot.degrees_off(shaft[1], F64(degrees)) < 0.05

    head = plot.drawing.one("polygon", "solid {name}")
    expect head.points().all(corner => plot.degrees_off(corner, F64(degrees)) < 2.0)
    expect degrees_apart(head.pointing(), F64(degrees)) < 1.0

    // A label keeps further from the rim at the sides than at the top, which turns it a little.
    text = plot.drawing.one("text", name)
    expect text.words == "{title} {degrees.zero_pad(3)}.0°"
    expect plot.degrees_off(text.middle(), F64(degrees)) < 5.0
  }
}

test "the shaded angle runs from opposite the flood to the ebb" {
  flood = each(60.0, 175.0, 350.0)
  turn = each(-25.0, 0.0, 12.5)
  plot = Plot(hourly_site([(2.0, flood), (2.0, flood + 180.0 + turn)], flood))
  expect plot.drawing.prose().contains(" {turn.abs().to_fixed(1)}° from opposite")

  dashes = plot.drawing.one("polyline", "dashed").points()
  expect dashes[0] == plot.middle and plot.degrees_off(dashes[1], flood + 180.0) < 0.05

  arc = plot.drawing.one("polyline", "arc").points()
  expect plot.drawing.one("polygon", "wedge").points() == arc + [plot.middle]
  for i, point in arc {
    expect plot.degrees_off(point, flood + 180.0 + turn * F64(i) / F64(arc.size - 1)) < 0.15
    expect (point - plot.middle).length().is_near(plot.rim, 0.1)
  }
}

test "water that only ebbs has one arrow, and no angle from opposite" {
  drawing = Plot(hourly_site([(2.0, 250.0)])).drawing
  expect drawing.one("polyline", "arrow").has_class("ebb")
  expect drawing.all("polygon", "wedge").is_empty() and not drawing.prose().contains("opposite")
}

test "the turbine's axis splits equal streams, and is labelled at the flood's end" {
  heading = each(0, 65, 140, 245, 320)
  degrees = F64(heading)
  plot = Plot(hourly_site([(2.0, degrees - 10.0), (2.0, degrees + 190.0)], degrees))
  ends = plot.drawing.one("polyline", "axis turbine").points()
  expect plot.degrees_off(ends[0], degrees + 180.0) < 0.05
  expect plot.degrees_off(ends[1], degrees) < 0.05
  expect plot.degrees_off(plot.drawing.label("Turbine {heading.zero_pad(3)}.0°").middle(), degrees)
    < 5.0
}

test "the turbine's label runs upright along its axis, clear of the flood's arrow" {
  (heading, slope) = each((65.0, -25.0), (140.0, 50.0), (245.0, -25.0), (320.0, 50.0))
  lean = each(-10.0, 10.0)
  plot = Plot(hourly_site([(2.0, heading + lean), (2.0, heading + 180.0 - lean)], heading))
  text = plot.drawing.one("text", "turbine")
  numbers = text.attributes["transform"].trim_prefix("rotate(").trim_suffix(")").words()
  [turn, x, y] = numbers.map(leading_number) else panic("a rotation has an angle and a centre")
  expect turn == slope and (vec2(x, y) - text.middle()).length() < 0.2
  expect plot.degrees_off(text.middle(), heading + lean) > 12.0
}

test "the turbine's axis follows the energy, and not the tide's axis or the flood" {
  site = hourly_site([(2.0, 350.0), (1.0, 190.0)], 0.0)
  expect site.floodward.tenths != 3520

  plot = Plot(site)
  expect plot.degrees_off(plot.drawing.one("polyline", "axis turbine").points()[1], 352.0) < 0.05
  expect plot.drawing.one("text", "turbine").words == "Turbine 352.0°"
}

test "a real turbine's axis follows its yield, and nothing else on the compass moves" {
  (speed, heading) = each((2.0, some(10.0)), (0.4, none))
  site = river_site(speed)
  plot = Plot(site)
  if heading is some(degrees) {
    expect plot.degrees_off(plot.drawing.one("polyline", "axis turbine").points()[1], degrees)
      < 0.05
    expect plot.drawing.one("text", "turbine").words == "Turbine 010.0°"
  } else {
    expect not plot.drawing.shapes.any(shape => shape.has_class("turbine"))
  }

  ideal = Plot(Survey(site.measured, [], survey.Settings { ..site.settings, plan: none }))
  expect plot.drawing.shapes.filter(shape => not shape.has_class("turbine"))
    == ideal.drawing.shapes.filter(shape => not shape.has_class("turbine"))
}

test "each ellipse is its rhythm's path round the steady flow, with an arrow the way that it turns" {
  degrees = each(20.0, 125.0, 290.0)
  spin = each(1.0, -1.0)
  tides = [
    Tide { name: "A", hours: 12, major: 2.0, minor: 0.5 * spin, degrees },
    Tide { name: "B", hours: 25, major: 0.9, minor: -0.3 * spin, degrees: degrees + 50.0 },
  ]
  steady = velocity(0.3, 200.0)
  plot = Plot(tidal_site(steady, tides, degrees))
  middle = plot.middle + vec2(steady.x, -steady.y).scale(1.0 / plot.pixel())
  expect plot.drawing.all("polygon", "ellipse").size == 2
  for k, tide in tides {
    colour = "rhythm{k}"
    tide.expect_drawn(plot.drawing, colour, middle, plot.pixel())
    expect plot.drawing.all("polygon", "solid {colour}").size == 1

    name = plot.drawing.one("text", colour)
    ebb_tip = steady - velocity(tide.major, tide.degrees)
    expect name.words == tide.name
    expect (plot.velocity_at(name.middle()) - ebb_tip).length() < 25.0 * plot.pixel()
  }
}

test "an ellipse that outruns every reading stays inside the rim" {
  // A square wave's fitted amplitude is 4/π of its height, so this ellipse reaches 3.2 m/s.
  measured = samples.measure(samples.half_hours(0, 2), hours => {
    vec2(if hours % 12.0 < 6.0 { 2.8 } else { -0.2 }, 0.0)
  })

  plot = Plot(Survey(measured, [samples.s2], samples.usual_settings))
  outline = plot.drawing.one("polygon", "ellipse").points()
  expect outline.any(point => plot.velocity_at(point).x > 3.2)
  expect outline.all(point => (point - plot.middle).length() < plot.rim)
}
