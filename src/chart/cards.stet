// The foot of the chart: a card for each fitted rhythm, and a note on each dropped one.
import markup
import vectors { vec2 }
import ../bearing { Bearing }
import ../fit { Fitted }
import ../survey { Survey }
import ../wording { explain, name_and_period }
import ./compass
import ./svg { Point }

const columns = 4
const gap = 12.0
const card_height = 136.0

// Anything slower is printed as 0.000 m/s, and its direction is only rounding error.
const least_speed = 0.0005

fn card(one: Fitted, colour: Str, floodward: Bearing, corner: Point, width: F64) -> Html {
  shape = one.ellipse
  middle = corner + vec2(58.0, 80.0)
  var out = svg.panel(corner, vec2(width, card_height))
  out.add(svg.circle("grid", middle, 44.0))
  for arm in [vec2(44.0, 0.0), vec2(0.0, 44.0)] {
    out.add(svg.line("grid", [middle - arm, middle + arm]))
  }

  var facts: List<Text> = [
    "fastest {shape.major().to_fixed(3)} m/s",
    "slowest {shape.minor().to_fixed(3)} m/s",
  ]
  if shape.major() >= least_speed {
    out.add(compass.trace_ellipse(colour, shape, middle, 44.0 / shape.major()))
    axis = shape.axis().end_nearer(floodward)
    facts.push("toward {axis} / {axis.opposite()}")
    facts.push(
      if shape.minor() < shape.major() / 100.0 {
        "runs back and forth"
      } else if shape.is_clockwise() {
        "turns clockwise"
      } else {
        "turns anticlockwise"
      }
    )
  }

  out.add(svg.heading(colour, corner + vec2(14.0, 25.0), width - 28.0, name_and_period(one.rhythm)))
  for i, fact in facts {
    out.add(svg.text("", corner + vec2(118.0, 57.0 + 18.0 * F64(i)), fact))
  }

  out
}

fn describe_steady_flow(site: Survey) -> Text {
  speed = site.fit.steady.length()
  if speed < least_speed { return "which is nil" }
  "{speed.to_fixed(3)} m/s toward {Bearing.of_flow(site.fit.steady)}"
}

// Draws from `at` downward, and leaves `at` below what it drew.
pub fn draw(site: Survey, edit at: Point, width: F64) -> Html {
  fitted = site.fit.fitted
  var out = svg.text("strong", at, "Rhythms: {fitted.size} fitted, {site.fit.dropped.size} dropped")
  at.y += 22.0
  for drop in site.fit.dropped {
    note = "Dropped {name_and_period(drop.rhythm)}: {explain(drop)}."
    out.add(svg.paragraph("warning", edit at, width, note))
  }

  caption = "Above, the ellipses are centred on the steady flow, {describe_steady_flow(site)}. "
    + "Below, each has its own scale, with north up."
  if not fitted.is_empty() { out.add(svg.paragraph("muted", edit at, width, caption)) }

  pitch = vec2((width + gap) / F64(columns), card_height + gap)
  for k, one in fitted {
    corner = at + pitch.times(vec2(F64(k % columns), F64(k / columns)))
    out.add(card(one, compass.rhythm_colour(k), site.floodward, corner, pitch.x - gap))
  }

  at.y += pitch.y * F64(fitted.size.ceil_div(columns))
  out
}
