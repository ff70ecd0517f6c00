// The panel for a real turbine's year: the report's figures, and a bar for each month.
import markup
import time
import vectors { vec2 }
import ../forecast { Forecast }
import ../production { Production }
import ../report
import ../rhythms { Dropped }
import ./panels { column_width, padding }
import ./svg { Point }

const tallest_bar = 130.0

// `origin` is the left end of the line that the bars stand on.
fn bars(produced: Production, origin: Point, width: F64) -> Html {
  yields = List.filled_by(12, i => produced.in_month(i + 1))
  most = yields.max() else panic("a year has months")
  pitch = width / 12.0
  half_bar = vec2(0.35 * pitch, 0.0)
  var out = svg.line("muted", [origin, origin + vec2(width, 0.0)])
  for i, amount in yields {
    foot = origin + vec2(pitch * (F64(i) + 0.5), 0.0)
    top = foot - vec2(0.0, if most == 0.0 { 0.0 } else { tallest_bar * amount / most })
    corners = [foot - half_bar, top - half_bar, top + half_bar, foot + half_bar]
    out.add(svg.polygon("solid turbine", corners))
    out.add(svg.text("middle", top - vec2(0.0, 6.0), amount.to_fixed(1)))
    out.add(svg.text("middle muted", foot + vec2(0.0, 18.0), time.month_names[i][..3]))
  }

  out
}

fn figures(made: Forecast, dropped: [Dropped], edit at: Point) -> Html {
  var out: Html = ""
  for line in report.figures(made, dropped, degree_sign: "°") {
    out.add(panels.paragraph("", edit at, line))
    at.y += 4.0
  }

  out.add(panels.yield_warning(made.trust, edit at))
  out
}

// Draws from `corner` downward, and leaves `corner` below what it drew.
pub fn draw(made: Forecast, dropped: [Dropped], edit corner: Point, width: F64) -> Html {
  left = column_width + 2.0 * padding
  second_column = corner + vec2(left, 0.0)
  origin = second_column + vec2(padding, 66.0 + tallest_bar)
  panels.draw(edit corner, width, "This turbine in {made.plan.year}", (edit at) => {
    var out = figures(made, dropped, edit at)
    out.add(panels.title(second_column, "Each month's yield, in MWh"))
    out.add(bars(made.production, origin, width - left - 2.0 * padding))
    at.y = max(at.y, origin.y + 36.0)
    out
  })
}
