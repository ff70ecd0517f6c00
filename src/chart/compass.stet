// The main plot. A velocity is a point on it, which lies where the water is going.
import markup
import math { tau }
import vectors { vec2 }
import ../bearing { Bearing, Vector, half_turn, north, quarter_turn }
import ../ellipse { Ellipse }
import ../record { Reading }
import ../streams { Stream, misalignment }
import ../survey { Survey }
import ./svg { Point }

const centre = vec2(444.0, 470.0)
const radius = 310.0
const faintest_dot = 0.05  // Even a lone reading among millions has to show.

// The rings of equal speed. The last one is the rim.
data Scale { step: F64, rings: Int }

// Chooses the smallest round step at which six rings hold every reading and every ellipse.
fn Scale.new(site: Survey) -> Scale {
  var fastest = 0.0
  for reading in site.measured.readings { fastest = max(fastest, reading.speed) }
  for one in site.fit.fitted {
    fastest = max(fastest, site.fit.steady.length() + one.ellipse.major())
  }

  var power = 0.01
  loop {
    for step in [power, 2.0 * power, 5.0 * power] {
      for rings in 1..=6 {
        if fastest < step * F64(rings) { return Scale { step, rings } }
      }
    }

    power *= 10.0
  }
}

// North is up the page.
pub fn offset(velocity: Vector, pixels_per_unit: F64) -> Point {
  vec2(velocity.x, -velocity.y).scale(pixels_per_unit)
}

fn Scale.pixels_per_unit(self) -> F64 { radius / (@step * F64(@rings)) }

fn Scale.place(self, velocity: Vector) -> Point { centre + offset(velocity, @pixels_per_unit()) }

fn along(toward: Bearing, distance: F64) -> Point { centre + offset(toward.unit(), distance) }

// Centres a line of text on a point.
fn label(class: Str, at: Point, words: Str) -> Html {
  svg.text("middle {class}", at + vec2(0.0, 4.5), words)
}

fn dial(scale: Scale) -> Html {
  var out = svg.circle("panel", centre, radius)
  for ring in 1..scale.rings {
    out.add(svg.circle("grid", centre, radius * F64(ring) / F64(scale.rings)))
  }

  for degrees in 0..360 by 10 {
    toward = north.turned(degrees * 10)
    out.add(svg.line("muted", [along(toward, radius), along(toward, radius + 5.0)]))
    if degrees % 30 != 0 { continue }

    out.add(svg.line("grid", [centre, along(toward, radius)]))
    out.add(
      if degrees % 90 == 0 {
        label("strong", along(toward, radius + 17.0), ["N", "E", "S", "W"][degrees / 90])
      } else {
        label("small muted", along(toward, radius + 20.0), "{degrees.zero_pad(3)}°")
      }
    )
  }

  out
}

// The speeds are written across the tide, where the cloud is thinnest.
fn ring_labels(site: Survey, scale: Scale) -> Html {
  busiest = site.energy.best_heading(site.floodward) else north
  across = busiest.turned(quarter_turn).end_nearer(north.opposite())
  Html.join(List.filled_by(scale.rings, i => {
    at = along(across, min(radius * F64(i + 1) / F64(scale.rings), radius - 20.0))
    unit = if i + 1 == scale.rings { " m/s" } else { "" }
    label("small muted halo", at, "{(scale.step * F64(i + 1)).round_to(2)}{unit}")
  }))
}

// Readings on the same pixel share a dot, which is as dark as theirs would be on top of each other.
// That keeps the file small enough to open when there are millions of them.
fn dots(readings: [Reading], scale: Scale, opacity: F64) -> Html {
  var counts = Map<(Int, Int), Int>()
  for reading in readings {
    at = scale.place(reading.velocity())
    counts.increment((at.x.round().to_int_clamped(), at.y.round().to_int_clamped()))
  }

  var out: Html = ""
  for (x, y), count in counts {
    combined = max(faintest_dot, 1.0 - (1.0 - opacity).powi(count)).to_fixed(2)
    out.add(
      "<circle cx='{x}' cy='{y}' r='1.8' fill-opacity='{combined}' data-readings='{count}'/>\n"
    )
  }

  out
}

fn cloud(site: Survey, scale: Scale) -> Html {
  // The more readings there are, the fainter each is, so that their density still shows.
  opacity = min(1.0, 2400.0 / F64(site.measured.readings.size))
  Html.join(Stream.all.map(stream => {
    "<g class='cloud {stream.name}'>\n{dots(site.streams.readings(stream), scale, opacity)}</g>\n"
  }))
}

// Returns the class that colours the fitted rhythm at this position.
pub fn rhythm_colour(position: Int) -> Text { "rhythm{position % 8}" }

// Draws an ellipse, with an arrow for the way that it turns if it's open enough to show one.
pub fn trace_ellipse(colour: Str, shape: Ellipse, middle: Point, pixels_per_unit: F64) -> Html {
  points = List.filled_by(120, i => {
    middle + offset(shape.at(shape.peak() + tau * F64(i) / 120.0), pixels_per_unit)
  })

  var out = svg.polygon("casing", points)
  out.add(svg.polygon("ellipse {colour}", points))
  if shape.minor() * pixels_per_unit > 3.0 and shape.major() * pixels_per_unit > 40.0 {
    ahead = (points[31] - points[29]).normalize_or_zero()
    out.add(svg.arrowhead(colour, points[30], points[30] + ahead.scale(6.0), 12.0))
  }

  out
}

fn ellipses(site: Survey, scale: Scale) -> Html {
  middle = scale.place(site.fit.steady)
  var out: Html = ""
  for k, one in site.fit.fitted {
    out.add(trace_ellipse(rhythm_colour(k), one.ellipse, middle, scale.pixels_per_unit()))
  }

  out
}

// Names each ellipse beside its ebb tip, which is clear of the turbine's label, if there's room.
// The cards' colours identify the others.
fn ellipse_names(site: Survey, scale: Scale) -> Html {
  var taken: List<Point> = [scale.place(site.fit.steady)]
  var out: Html = ""
  for k, one in site.fit.fitted {
    axis = one.ellipse.axis().end_nearer(site.floodward.opposite())
    tip = scale.place(site.fit.steady + axis.unit().scale(one.ellipse.major()))
    half_width = svg.text_width(one.rhythm.name) / 2.0
    at = tip + offset(axis.turned(600).unit(), half_width + 14.0)
    if (at - centre).length() + half_width > radius { continue }
    if taken.any(other => (other - at).length() < half_width + 28.0) { continue }

    taken.push(at)
    out.add(label("strong halo {rhythm_colour(k)}", at, one.rhythm.name))
  }

  out
}

// The label is outside the rim, with any notes below it.
fn stream_arrow(stream: Stream, toward: Bearing, notes: [Text]) -> Html {
  var out = svg.line("arrow {stream.name}", [centre, along(toward, radius - 12.0)])
  out.add(svg.arrowhead(stream.name, centre, along(toward, radius), 18.0))

  margin = offset(toward.unit(), 1.0).times(vec2(80.0, 58.0))
  var at = along(toward, radius) + margin - vec2(0.0, 7.5 * F64(notes.size))
  out.add(label("strong {stream.name}", at, "{stream.title} {toward}"))
  for note in notes {
    at.y += 15.0
    out.add(label("", at, note))
  }

  out
}

// Shades the angle from `from` through a clockwise turn.
fn wedge(from: Bearing, turn: Int) -> Html {
  arc = List.filled_by(33, i => along(from.turned(turn * i / 32), radius))
  var out = svg.polygon("wedge", arc + [centre])
  out.add(svg.line("arc", arc))
  out.add(svg.line("dashed flood", [centre, arc[0]]))
  out
}

fn flood_and_ebb(site: Survey) -> Html {
  flood = site.streams.direction(:flood)
  ebb = site.streams.direction(:ebb)
  var out: Html = "", ebb_notes = List<Text>()
  if (flood, ebb) is (some(flooding), some(ebbing)) {
    turn = misalignment(flooding, ebbing)
    out.add(wedge(flooding.opposite(), turn))
    ebb_notes = ["{bearing.angle_text(turn.abs())} from", "opposite"]
  }

  if flood is some(toward) { out.add(stream_arrow(:flood, toward, [])) }
  if ebb is some(toward) { out.add(stream_arrow(:ebb, toward, ebb_notes)) }

  out
}

// The label runs upright along the axis, on the side that's away from the flood's arrow.
fn turbine_axis(site: Survey) -> Html {
  heading = site.heading else return ""
  flood = site.streams.direction(:flood) else heading
  aside = heading.turned(if heading.turn_to(flood) > 0 { -quarter_turn } else { quarter_turn })
  at = along(heading, radius - 72.0) + offset(aside.unit(), 13.0)
  slope = F64(heading.tenths % half_turn - quarter_turn) / 10.0
  var out = svg.line("axis turbine", [along(heading.opposite(), radius), along(heading, radius)])
  out.add(svg.rotated(slope, at, label("strong halo turbine", at, "Turbine {heading}")))
  out
}

pub fn draw(site: Survey) -> Html {
  scale = Scale(site)
  var out = dial(scale)
  out.add(cloud(site, scale))
  out.add(flood_and_ebb(site))
  out.add(turbine_axis(site))
  out.add(ellipses(site, scale))
  out.add(ring_labels(site, scale))
  out.add(ellipse_names(site, scale))
  out
}
