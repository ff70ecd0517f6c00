// Puts the parts of the chart together as an SVG file.
import markup
import time
import vectors { vec2 }
import ../record { Record }
import ../survey { Survey }
import ../wording
import ./cards
import ./compass
import ./findings
import ./outlook
import ./svg

const title = "Tidal current ellipses"
const width = 1240
const style: Html = embed "style.html"

fn subtitle(measured: Record) -> Text {
  days = wording.days(measured.length())
  "{measured.readings.size.with_commas()} readings over {days} days, "
    + "from {time.date(measured.start())} to {time.date(measured.end())} UTC. "
    + "Bearings show where the water is going, clockwise from north."
}

pub fn draw(site: Survey) -> Text {
  var body = svg.text("title", vec2(40.0, 48.0), title)
  body.add(svg.text("muted", vec2(40.0, 72.0), subtitle(site.measured)))
  body.add(compass.draw(site))
  body.add(findings.draw(site, vec2(F64(width) - 40.0, 116.0)))

  var foot = vec2(40.0, 880.0)
  body.add(cards.draw(site, edit foot, F64(width) - 80.0))
  if site.forecast is some(made) {
    body.add(outlook.draw(made, site.fit.dropped, edit foot, F64(width) - 80.0))
  }

  height = svg.pixels(foot.y + 24.0)
  page: Html = """
    <svg xmlns='http://www.w3.org/2000/svg' width='{width}' height='{height}' viewBox='0 0 {width} {height}'>
    <title>{title}</title>
    {style}<rect class='paper' width='100%' height='100%'/>
    {body}</svg>

    """
  page.xml()
}
