// The panel for a real turbine's year: the report's figures, and a bar for each month.
import markup
import time
import vectors { vec2 }
import ../forecast { Forecast }
import ../production { Production }
import ../report
import ../rhythms { Dropped }
import ./findings { padding, text_width }
import ./svg { Point }

const tallest_bar = 130.0

// `origin` is the left end of the line that the bars stand on.
fn bars(produced: Production, origin: Point, width: F64) -> Html {
  yields = List.filled_by(12, i => produced.in_month(i + 1))
  most = yields.max() else panic("a year has months")
  pitch = width / 12.0
  half_bar = vec2(0.35 * pitch, 0.0)
  var out = svg.line("muted", [origin, origin + vec2(width, 0.0)])
  for i, amount in yields {
    foot = origin + vec2(pitch * (F64(i) + 0.5), 0.0)
    top = foot - vec2(0.0, if most == 0.0 { 0.0 } else { tallest_bar * amount / most })
    corners = [foot - half_bar, top - half_bar, top + half_bar, foot + half_bar]
    out.add(svg.polygon("solid turbine", corners))
    out.add(svg.text("middle", top - vec2(0.0, 6.0), amount.to_fixed(1)))
    out.add(svg.text("middle muted", foot + vec2(0.0, 18.0), time.month_names[i][..3]))
  }

  out
}

// Draws from `corner` downward, and leaves `corner` below what it drew.
pub fn draw(made: Forecast, dropped: [Dropped], edit corner: Point, width: F64) -> Html {
  title = "This turbine in {made.plan.year}"
  var contents = svg.text("strong", corner + vec2(padding, 30.0), title)
  var at = corner + vec2(padding, 60.0)
  for (name, value) in report.figures(made) + [("dropped", report.names(dropped))] {
    contents.add(svg.paragraph("", edit at, text_width, "{name}: {value}"))
    at.y += 4.0
  }

  contents.add(findings.warning(made, edit at))

  left = text_width + 3.0 * padding
  origin = corner + vec2(left, 66.0 + tallest_bar)
  contents.add(svg.text("strong", corner + vec2(left, 30.0), "Each month's yield, in MWh"))
  contents.add(bars(made.production, origin, width - left - padding))

  bottom = max(at.y, origin.y + 36.0)
  var out = svg.panel(corner, vec2(width, bottom - corner.y))
  out.add(contents)
  corner.y = bottom + 12.0
  out
}
