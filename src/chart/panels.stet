// What the titled panels share, both beside the compass and at the foot of the page.
import markup
import vectors { vec2 }
import ../trust { Trust }
import ./svg { Point }

pub const padding = 20.0
pub const column_width = 272.0  // A panel's text is wrapped to this.

// Writes the title of a panel, or of a second column, whose top left corner this is.
pub fn title(corner: Point, words: Str) -> Html {
  svg.text("strong", corner + vec2(padding, 30.0), words)
}

// Writes lines of text from `at` downward, and leaves `at` below them.
pub fn paragraph(class: Str, edit at: Point, words: Str) -> Html {
  svg.paragraph(class, edit at, column_width, words)
}

// Both panels that give a yield say if it's rough.
pub fn yield_warning(trusted: Trust, edit at: Point) -> Html {
  words = trusted.warning() else return ""
  paragraph("warning", edit at, "Warning: {words}.")
}

// Draws a panel as tall as what `fill` writes in it, and leaves `corner` below it.
pub fn draw(edit corner: Point, width: F64, name: Str, fill: fn(edit Point) -> Html) -> Html {
  var at = corner + vec2(padding, 60.0)
  contents = fill(edit at)
  var out = svg.panel(corner, vec2(width, at.y - corner.y))
  out.add(title(corner, name))
  out.add(contents)
  corner.y = at.y + 12.0
  out
}
