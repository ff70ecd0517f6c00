// The panels beside the compass: the best heading, and the figures for flood, ebb and slack.
import markup
import vectors { vec2 }
import ../bearing { Bearing, angle_text }
import ../forecast { Forecast }
import ../record { Record }
import ../streams { Stream, misalignment }
import ../survey { Survey }
import ../wording { days, percent }
import ./panels { column_width, padding }
import ./svg { Point }

const panel_width = column_width + 2.0 * padding

// Plots each heading's share, with the best in the middle, and leaves `at` below the caption.
fn heading_curve(
  best: Bearing,
  caption: Str,
  edit at: Point,
  share_at: fn(Bearing) -> F64,
) -> Html {
  corner = at + vec2(34.0, 8.0)
  size = vec2(column_width - 34.0, 140.0)
  origin = corner + vec2(size.x / 2.0, size.y)
  per_unit = vec2(size.x / 180.0, -size.y)
  var out: Html = ""
  for share in [0.0, 0.5, 1.0] {
    left = origin + per_unit.times(vec2(-90.0, share))
    out.add(svg.line("grid", [left, left + vec2(size.x, 0.0)]))
    out.add(svg.text("small muted end", left + vec2(-5.0, 4.0), "{100.0 * share}%"))
  }

  for degrees in [-60, 0, 60] {
    foot = origin + per_unit.times(vec2(F64(degrees), 0.0))
    out.add(svg.line("grid", [foot, foot - vec2(0.0, size.y)]))
    out.add(svg.text("small muted middle", foot + vec2(0.0, 16.0), "{best.turned(10 * degrees)}"))
  }

  var curve = List<Point>()
  for degrees in -90..=90 {
    share = share_at(best.turned(10 * degrees))
    curve.push(origin + per_unit.times(vec2(F64(degrees), share)))
  }

  out.add(svg.line("arrow turbine", curve))
  out.add(svg.circle("solid turbine", curve[90], 4.0))
  out.add(svg.polygon("tint turbine", curve + [corner + size, corner + vec2(0.0, size.y)]))
  at.y += 186.0
  out.add(panels.paragraph("muted", edit at, caption))
  out
}

fn note_on_gaps(measured: Record, edit at: Point) -> Html {
  covered = days(measured.time_covered())
  whole = days(measured.length())
  if covered == whole { return "" }

  note = "Gaps are left out, so that energy is for {covered} of the {whole} days."
  panels.paragraph("warning", edit at, note)
}

fn both_ends(best: Bearing, edit at: Point) -> Html {
  out = svg.text("title turbine", at + vec2(0.0, 8.0), "{best} / {best.opposite()}")
  at.y += 34.0
  out
}

fn best_for_yield(made: Forecast, edit at: Point) -> Html {
  best = made.heading else {
    note = "None: this turbine would yield nothing in {made.plan.year}."
    return Html.join([
      panels.paragraph("warning", edit at, note),
      panels.yield_warning(made.trust, edit at),
    ])
  }

  total = made.production.total()
  summary = "On this axis, this turbine would yield {total.to_fixed(1)} MWh in {made.plan.year}."
  caption = "Share of the best yield at each heading"
  var out = both_ends(best, edit at)
  out.add(panels.paragraph("", edit at, summary))
  out.add(panels.yield_warning(made.trust, edit at))
  out.add(heading_curve(best, caption, edit at, heading => made.yields.at(heading) / total))
  out
}

fn best_for_energy(site: Survey, edit at: Point) -> Html {
  best =
    site.heading else return panels.paragraph("warning", edit at, "None: the water never moves.")

  var out = both_ends(best, edit at)
  captured = site.energy.at(best)
  summary = "On this axis, {captured.to_fixed(1)} kWh flowed through each m² of a two-way rotor. "
    + "That's {percent(captured / site.energy.available)} of what it would get by turning to face "
    + "the flow."
  out.add(panels.paragraph("", edit at, summary))
  out.add(note_on_gaps(site.measured, edit at))
  out.add(heading_curve(best, "Share of the energy at each heading", edit at, heading => {
    site.energy.at(heading) / site.energy.available
  }))

  out
}

fn best_heading(site: Survey, edit at: Point) -> Html {
  match site.forecast {
    none => best_for_energy(site, edit at)
    some(made) => best_for_yield(made, edit at)
  }
}

fn stream_figures(site: Survey, stream: Stream, edit at: Point) -> Html {
  readings = site.streams.readings(stream)
  headline = if stream is :slack {
    "Slack, up to {site.settings.slack_speed} m/s"
  } else if site.streams.direction(stream) is some(toward) {
    "{stream.title} toward {toward}"
  } else {
    "No {stream.name} was measured"
  }

  var out = panels.paragraph("strong {stream.name}", edit at, headline)

  share = F64(readings.size) / F64(site.measured.readings.size)
  var figures = "{readings.size.with_noun("reading", "readings")} ({percent(share)})"
  if stream is not :slack and readings.max_by(one => one.speed) is some(fastest) {
    figures.add(", peak {fastest.speed.to_fixed(2)} m/s")
  }

  out.add(panels.paragraph("", edit at, figures))
  at.y += 14.0
  out
}

fn flood_and_ebb(site: Survey, edit at: Point) -> Html {
  var out = Html.join(Stream.all.map(stream => stream_figures(site, stream, edit at)))
  if site.streams.direction(:flood) is some(flood) and site.streams.direction(:ebb) is some(ebb) {
    off = angle_text(misalignment(flood, ebb).abs())
    apart = angle_text(flood.angle_to(ebb))
    out.add(panels.paragraph("strong", edit at, "{off} from opposite"))
    out.add(panels.paragraph("", edit at, "Flood and ebb are {apart} apart."))
  }

  if site.settings.rough_flood is none {
    side = if site.floodward == bearing.north { "northward" } else { "eastward" }
    note = "The flood is assumed to be the {side} stream. Use --flood to say which it is."
    at.y += 10.0
    out.add(panels.paragraph("warning", edit at, note))
  }

  out
}

pub fn draw(site: Survey, top_right: Point) -> Html {
  var corner = top_right - vec2(panel_width, 0.0)
  title = "Best heading for a fixed turbine"
  var out = panels.draw(edit corner, panel_width, title, (edit at) => best_heading(site, edit at))
  out.add(
    panels.draw(edit corner, panel_width, "The readings", (edit at) => flood_and_ebb(site, edit at))
  )
  out
}
