// The shapes that the chart is made of. style.html says how each class looks.
import markup
import unicode
import vectors { Vec2, vec2 }
import unicode/wrapping

// A place on the page in pixels, with y pointing down.
pub type Point = Vec2<F64>

pub fn pixels(length: F64) -> Text { length.to_fixed(1) }

pub fn text(class: Str, at: Point, words: Str) -> Html {
  "<text class='{class}' x='{pixels(at.x)}' y='{pixels(at.y)}'>{words}</text>\n"
}

pub fn circle(class: Str, centre: Point, radius: F64) -> Html {
  "<circle class='{class}' cx='{pixels(centre.x)}' cy='{pixels(centre.y)}' r='{pixels(radius)}'/>\n"
}

fn point_list(points: [Point]) -> Text {
  points.map(point => "{pixels(point.x)},{pixels(point.y)}").join(" ")
}

pub fn line(class: Str, points: [Point]) -> Html {
  "<polyline class='{class}' points='{point_list(points)}'/>\n"
}

pub fn polygon(class: Str, points: [Point]) -> Html {
  "<polygon class='{class}' points='{point_list(points)}'/>\n"
}

pub fn panel(corner: Point, size: Point) -> Html {
  """
    <rect class='panel' x='{pixels(corner.x)}' y='{pixels(corner.y)}'
      width='{pixels(size.x)}' height='{pixels(size.y)}' rx='6'/>

    """
}

// Draws the head of an arrow that comes from `tail`. An arrow of no length has none.
pub fn arrowhead(class: Str, tail: Point, tip: Point, length: F64) -> Html {
  ahead = (tip - tail).normalize() else return ""
  base = tip - ahead.scale(length)
  side = vec2(-ahead.y, ahead.x).scale(0.4 * length)
  polygon("solid {class}", [tip, base + side, base - side])
}

// Estimates the width of ordinary text, since the viewer chooses the font.
pub fn text_width(words: Str) -> F64 { 6.8 * F64(unicode.display_width(words)) }

// Writes lines of text from `at` downward, and leaves `at` below them.
pub fn paragraph(class: Str, edit at: Point, width: F64, words: Str) -> Html {
  var out: Html = ""
  for row in wrapping.at_spaces(words, width, text_width) {
    out.add(text(class, at, row))
    at.y += 18.0
  }

  out
}

// Writes bold text in full, making it smaller if it wouldn't fit in `width`.
pub fn heading(class: Str, at: Point, width: F64, words: Str) -> Html {
  size = min(15.0, 11.0 * width / text_width(words))
  "<g font-size='{pixels(size)}' font-weight='bold'>{text(class, at, words)}</g>\n"
}

// Turns shapes clockwise about a point.
pub fn rotated(degrees: F64, about: Point, shapes: Html) -> Html {
  "<g transform='rotate({degrees.to_fixed(1)} {pixels(about.x)} {pixels(about.y)})'>{shapes}</g>\n"
}
