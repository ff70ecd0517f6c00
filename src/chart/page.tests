// Being in the file isn't enough: what the chart names has to be where a user can see it.
import ../rhythms { Rhythm }
import ../samples { half_hours, measure, usual_settings }
import ./reader { Drawing, Shape }
import ./sites { velocity, with_turbine }

// Ten rhythms are fitted, and their ten twins are dropped.
fn crowded_page(degrees: F64) -> Drawing {
  measured = measure(half_hours(0, 10), hours => {
    velocity(2.0 * (hours / 2.0).sin(), degrees) + velocity(0.2, degrees + 90.0)
  })

  listed = List.filled_by(20, i => Rhythm { name: "R{i}", period: 1h * (4 + i % 10) })
  Drawing(draw(Survey(measured, listed, usual_settings)))
}

fn covers(panel: Shape, point: svg.Point) -> Bool {
  inside = point - panel.position()
  0.0 <= inside.x <= panel.number("width") and 0.0 <= inside.y <= panel.number("height")
}

fn expect_all_in_view(page: Drawing) {
  sheet = page.one("svg", "")
  expect sheet.attributes["viewBox"]
    == "0 0 {sheet.attributes["width"]} {sheet.attributes["height"]}"

  var painted = List<svg.Point>()
  for shape in page.shapes {
    is_panel = shape.tag == "rect" and shape.has_class("panel")
    if is_panel { expect not painted.any(point => covers(shape, point)) }
    if is_panel or shape.tag == "text" { painted.push(shape.position()) }
  }

  expect painted.all(
    at => 0.0 < at.x < sheet.number("width") and 0.0 < at.y < sheet.number("height")
  )
}

test "every label is on the page, and no panel is painted over a label or another panel" {
  expect_all_in_view(crowded_page(each(0.0, 45.0, 90.0, 135.0)))
}

test "a turbine's year is on the page too, clear of the rest, whether or not there are cards" {
  measured = measure(half_hours(0, 20), hours => velocity(2.0 + 0.5 * (hours / 2.0).sin(), 45.0))
  page = Drawing(draw(with_turbine(measured, [Rhythm { name: "R", period: each(12h, 8766h) }])))
  expect page.prose().contains("This turbine in 2027")
  expect_all_in_view(page)
}

test "each dropped rhythm has a line to itself, clear of the compass and the cards" {
  page = crowded_page(45.0)
  rim = page.one("circle", "panel")
  notes = page.all("text").filter(text => text.words.starts_with("Dropped"))
  expect notes.size == 10

  var above = page.label("Rhythms: 10 fitted, 10 dropped").position().y
  expect above > rim.position().y + rim.number("r")
  for i, note in notes {
    expect note.words.starts_with("Dropped R{10 + i} (")
    expect note.position().y >= above + 13.0
    expect not page.all("rect", "panel").any(panel => covers(panel, note.position()))
    above = note.position().y
  }
}

test "all the ellipses are drawn over the cloud, and the cloud over the dial" {
  page = crowded_page(45.0)
  expect page.all("polygon", "ellipse").size == 20  // Each is on its card too.

  var layers = page.shapes.filter(shape => shape.tag != "rect").filter_map(shape => {
    ["panel", "cloud", "ellipse"].find_where(name => shape.has_class(name))
  })

  layers.dedup()
  expect layers == [0, 1, 2]
}

test "the streams, the turbine and the first eight rhythms each have their own colour" {
  var classes: List<Text> = ["flood", "ebb", "slack", "turbine"]
  for position in 0..8 { classes.push(compass.rhythm_colour(position)) }

  rules = crowded_page(45.0).one("style", "").words
  colours = classes.map(name => {
    rule = rules.cut_text(".{name} \{ color: ").1 else panic("{name} has no colour")
    copy rule.cut(' ').0
  })

  expect Set.of(colours).size == classes.size
}
