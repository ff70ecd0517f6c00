// The year's figures in words, for --report and for the chart.
import printf
import time { YearMonth }
import ./forecast { Forecast }
import ./rhythms { Dropped }
import ./wording { percent }

fn names(dropped: [Dropped]) -> Text {
  if dropped.is_empty() { return "none" }
  dropped.map(drop => printf.replace_control_chars(drop.rhythm.name)).join(", ")
}

// Returns a line for each figure. Only the chart gives the heading a degree sign.
pub fn figures(made: Forecast, dropped: [Dropped], degree_sign: Str) -> List<Text> {
  heading = made.heading.map(best => "{best.digits()}{degree_sign}") else "none"
  [
    "heading: {heading}",
    "yield: {made.production.total().to_fixed(1)} MWh",
    "capacity factor: {percent(made.capacity_factor())}",
    "generating: {percent(made.production.share_generating())}",
    "longest lull: {made.production.longest_lull_minutes()} minutes",
    "fit explains: {percent(made.trust.explained)}",
    "dropped: {names(dropped)}",
  ]
}

pub fn write(made: Forecast, dropped: [Dropped]) -> Text {
  var out = ""
  for line in figures(made, dropped, degree_sign: "") { out.add("{line}\n") }
  if made.trust.warning() is some(words) { out.add("warning: {words}\n") }

  for month in 1..=12 {
    name = YearMonth { year: made.plan.year, month }
    out.add("{name}: {made.production.in_month(month).to_fixed(1)} MWh\n")
  }

  out
}
