// The shapes that the chart is made of. style.html says how each class looks.
import markup
import vectors { Vec2 }

// A place on the page in pixels, with y pointing down.
pub type Point = Vec2<F64>

pub fn pixels(length: F64) -> Text { length.to_fixed(1) }

pub fn text(class: Str, at: Point, words: Str) -> Html {
  "<text class='{class}' x='{pixels(at.x)}' y='{pixels(at.y)}'>{words}</text>\n"
}

pub fn circle(class: Str, centre: Point, radius: F64) -> Html {
  "<circle class='{class}' cx='{pixels(centre.x)}' cy='{pixels(centre.y)}' r='{pixels(radius)}'/>\n"
}

fn point_list(points: [Point]) -> Text {
  points.map(point => "{pixels(point.x)},{pixels(point.y)}").join(" ")
}

pub fn line(class: Str, points: [Point]) -> Html {
  "<polyline class='{class}' points='{point_list(points)}'/>\n"
}
