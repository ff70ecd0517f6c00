// Reads a drawing back, for the chart's tests. It shares no code with the chart, and does its own
// trigonometry, so that a slip there can't cancel out here.
import vectors { Vec2, vec2 }

// An element of the SVG. Its attributes include those of the group that it's in.
pub data Shape { tag: Text, attributes: Map<Text, Text>, words: Text }
pub data Drawing { shapes: List<Shape> }

pub fn Drawing.new(source: Str) -> Drawing {
  var shapes = List<Shape>(), group = Map<Text, Text>()
  for piece in source.split('<') {
    (head, some(words)) = piece.cut('>') else continue
    (tag, rest) = head.cut(' ')
    var attributes = group
    for pair in (rest else "").split('\'').list().chunks(2) {
      if pair is [name, value] { attributes[name.trim().trim_suffix("=")] = value }
    }

    match tag {
      "g" => group = attributes
      "/g" => group = Map()
      else => if not tag.starts_with("/") { shapes.push(Shape { tag, attributes, words }) }
    }
  }

  Drawing { shapes }
}

// Returns the shapes that have this tag and all of these classes.
pub fn Drawing.all(self, tag: Str, classes: Str = "") -> List<Shape> {
  @shapes.filter(shape => shape.tag == tag and classes.words().all(name => shape.has_class(name)))
}

pub fn Drawing.one(self, tag: Str, classes: Str) -> Shape {
  [only] = @all(tag, classes) else panic("expected one {tag} of class {classes}")
  only
}

pub fn Drawing.label(self, words: Str) -> Shape {
  [only] = @all("text").filter(text => text.words == words) else panic("expected one {words}")
  only
}

// Returns all the text, with wrapped lines joined up again.
pub fn Drawing.prose(self) -> Text {
  @all("text").map(text => text.words).join(" ").replace("&#39;", "'")
}

pub fn Shape.classes(self) -> List<Str> { (@attributes.get("class") else return []).words().list() }
pub fn Shape.has_class(self, name: Str) -> Bool { @classes().has(name) }
pub fn Shape.number(self, name: Str) -> F64 { leading_number(@attributes[name]) }

// A circle's centre, a rectangle's corner or a text's anchor.
pub fn Shape.position(self) -> Vec2<F64> {
  prefix = if @tag == "circle" { "c" } else { "" }
  vec2(@number("{prefix}x"), @number("{prefix}y"))
}

// Centred text is anchored on its baseline, which is about 4.5 pixels below its middle.
pub fn Shape.middle(self) -> Vec2<F64> { @position() - vec2(0.0, 4.5) }

pub fn Shape.points(self) -> List<Vec2<F64>> {
  @attributes["points"].words().map(point => {
    (x, some(y)) = point.cut(',') else panic("a point has two numbers")
    vec2(leading_number(x), leading_number(y))
  })
}

// An arrowhead points from the middle of its shortest side to the other corner.
pub fn Shape.pointing(self) -> F64 {
  [a, b, c] = @points() else panic("an arrowhead has three corners")
  (tip, left, right) = [(a, b, c), (b, c, a), (c, a, b)].min_by(one => (one.1 - one.2).length())
    else panic("there are three to choose from")
  degrees_on_page(left.mix(right, 0.5), tip)
}

// Reads the number in "3 m/s", "030°" or "50%".
pub fn leading_number(words: Str) -> F64 {
  words.cut(' ').0.trim_suffix("°").trim_suffix("%").to_float() else panic("{words} isn't a number")
}

// Returns the direction from one point to another, clockwise from the top of the page.
pub fn degrees_on_page(from: Vec2<F64>, to: Vec2<F64>) -> F64 {
  (to.x - from.x).atan2(from.y - to.y).to_degrees()
}

pub fn degrees_apart(a: F64, b: F64) -> F64 { (a - b - 360.0 * ((a - b) / 360.0).round()).abs() }
