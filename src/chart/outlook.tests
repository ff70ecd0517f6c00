import ../rhythms { Rhythm }
import ../survey { Survey }
import ./reader { Drawing }
import ./sites { river_site }

fn drawn(site: Survey, dropped: [Dropped] = []) -> Drawing {
  made = site.forecast else panic("the site has a turbine")
  var corner = vec2(0.0, 0.0)
  Drawing(draw(made, dropped, edit corner, 1160.0).xml())
}

fn too_slow(count: Int) -> List<Dropped> {
  List.filled_by(count, i => {
    Dropped { rhythm: Rhythm { name: "R{i}", period: 8766h }, reason: :too_slow }
  })
}

test "the panel names the year, and gives the report's figures and any warning" {
  (days, note) =
    each((30, ""), (20, "Warning: the record is under 28 days, so this yield is rough. "))
  expect drawn(river_site(0.9, days), too_slow(2))
    .prose()
    .starts_with(
      "This turbine in 2027 heading: 070.0° yield: 700.8 MWh capacity factor: 80.0% "
        + "generating: 100.0% longest lull: 0 minutes fit explains: 100.0% dropped: R0, R1 "
        + "{note}Each month's yield, in MWh"
    )
}

test "each month's bar is as tall as its yield, with that above it and its name below" {
  drawing = drawn(river_site(2.0))  // That makes 2.4 MWh a day.
  names = "Jan Feb Mar Apr May Jun Jul Aug Sep Oct Nov Dec".words().list()
  drawn_bars = drawing.all("polygon", "turbine")
  expect drawn_bars.size == 12

  var last = drawing.one("polyline", "").points()[0]
  for i, days in [31.0, 28.0, 31.0, 30.0, 31.0, 30.0, 31.0, 31.0, 30.0, 31.0, 30.0, 31.0] {
    [left, top, _, right] = drawn_bars[i].points() else panic("a bar has four corners")
    expect left.x > last.x and left.y == last.y
    expect (left.y - top.y).is_near(tallest_bar * days / 31.0, 0.1)

    [above, below] = drawing.all("text", "middle")
        .filter(text => left.x < text.position().x < right.x)
      else panic("a bar has two labels")
    expect above.words == (2.4 * days).to_fixed(1) and above.position().y < top.y
    expect below.words == names[i] and below.position().y > left.y
    last = right
  }
}

test "a turbine that yields nothing has twelve flat bars" {
  drawing = drawn(river_site(0.4))
  expect drawing.all("polygon").count(bar => bar.points()[0] == bar.points()[1]) == 12
  expect drawing.all("text").count(text => text.words == "0.0") == 12
}

test "the panel grows to hold its text" {
  drawing = drawn(river_site(2.0, days: 20), too_slow(each(0, 60)))
  panel = drawing.one("rect", "panel")
  for text in drawing.all("text") {
    expect 0.0 < text.position().x < panel.number("width")
    expect 0.0 < text.position().y < panel.number("height")
  }
}
