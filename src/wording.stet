// The words that the chart, the report and the messages share.
import ./rhythms { Dropped, Period, Rhythm }

pub fn percent(share: F64) -> Text { "{(100.0 * share).to_fixed(1)}%" }

pub fn days(length: Duration) -> Text { (length.float_seconds() / 86_400.0).to_fixed(2) }

pub fn name_and_period(rhythm: Rhythm) -> Text {
  "{rhythm.name} ({(rhythm.period.float_seconds() / 3600.0).to_fixed(2)} h)"
}

pub fn explain(drop: Dropped) -> Text {
  match drop.reason {
    :too_slow => "the record is shorter than one cycle, so it looks like the steady flow"
    :too_fast => "the readings are too far apart to follow it"
    :too_patchy => "the readings are too few or too patchy to tell it from the rest of the fit"
    :mistaken_for(rival) => "at the times of the readings, it can't be told from {rival.name}"
    :too_close(rival) => {
      needed = days_to_separate(drop.rhythm.period, rival.period)
        else return "it has the same period as {rival.name}"
      enough_days = ((needed * 10.0).ceil() / 10.0).to_fixed(1)
      "too close to {name_and_period(rival)}. Separating them takes a record of {enough_days} days"
    }
  }
}

// Returns the length of record that would separate two periods, or none if they're the same.
fn days_to_separate(a: Period, b: Period) -> F64? {
  if a == b { return none }
  a.float_seconds() * b.float_seconds() / (a - b).abs().float_seconds() / 86_400.0
}
