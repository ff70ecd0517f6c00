// The year's figures in words, for --report and for the chart.
import printf
import time { YearMonth }
import ./forecast { Forecast }
import ./rhythms { Dropped }
import ./wording { percent }

// Returns each figure's name and value.
pub fn figures(made: Forecast) -> List<(Text, Text)> {
  [
    ("heading", made.heading.map(best => "{best}") else "none"),
    ("yield", "{made.production.total().to_fixed(1)} MWh"),
    ("capacity factor", percent(made.capacity_factor())),
    ("generating", percent(made.production.share_generating())),
    ("longest lull", "{made.production.longest_lull_minutes()} minutes"),
    ("fit explains", percent(made.trust.explained)),
  ]
}

pub fn names(dropped: [Dropped]) -> Text {
  if dropped.is_empty() { return "none" }
  dropped.map(drop => printf.replace_control_chars(drop.rhythm.name)).join(", ")
}

pub fn write(made: Forecast, dropped: [Dropped]) -> Text {
  var out = ""
  for (name, value) in figures(made) { out.add("{name}: {value.trim_suffix("°")}\n") }
  out.add("dropped: {names(dropped)}\n")
  if made.trust.warning() is some(words) { out.add("warning: {words}\n") }

  for month in 1..=12 {
    name = YearMonth { year: made.plan.year, month }
    out.add("{name}: {made.production.in_month(month).to_fixed(1)} MWh\n")
  }

  out
}
