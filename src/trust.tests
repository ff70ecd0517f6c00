import vectors { vec2 }
import ./samples { half_hours, measure }

// Judges a steady 1 m/s, with a swing that the fit misses. It explains 1 / (1 + swing²).
fn verdict(minutes: [Int], swing: F64 = 0.0) -> Text {
  measured =
    measure(minutes, hours => vec2(1.0 + if hours % 1.0 == 0.0 { swing } else { -swing }, 0.0))
  trusted = Trust(measured, Fit(measured, [])) catch refusal { return refusal.message() }
  trusted.warning() else "trusted"
}

const rough = "the record is under 28 days, so this yield is rough"

test "a record is refused under 15 days, and rough under 28" {
  (days, minutes_short, expected) = each(
    (15, 1, "the record is 14.99 days long, and a yield needs 15 days"),
    (15, 0, rough),
    (28, 1, rough),
    (28, 0, "trusted"),
  )
  expect verdict(half_hours(0, days) + [days * 1440 - minutes_short]) == expected
}

test "an outage counts toward the length, but the gap to a stray reading doesn't" {
  expect verdict(half_hours(0, 6) + half_hours(10, 16)) == rough
  expect verdict(half_hours(0, 20) + [365 * 1440]) == rough
  expect verdict(half_hours(0, 14) + [365 * 1440])
    == "the record is 13.98 days long without the gaps to its stray readings, "
      + "and a yield needs 15 days"
}

test "a fit is refused under 80%, before rounding" {
  (swing, expected) = each(
    (0.4999, "trusted"),
    (0.5001, "the fit explains 79.9% of the flow, and a yield needs 80%"),
    (1.0, "the fit explains 50.0% of the flow, and a yield needs 80%"),
  )
  expect verdict(half_hours(0, 30), swing) == expected
}

test "a short record is refused before a poor fit, and a poor fit isn't just warned of" {
  expect verdict(half_hours(0, 10), 1.0).ends_with("15 days")
  expect verdict(half_hours(0, 20), 1.0).ends_with("80%")
}

test "rounding error doesn't make the share in a refusal negative" {
  expect Refusal.poor_fit(-1e-16).message().starts_with("the fit explains 0.0% ")
}
