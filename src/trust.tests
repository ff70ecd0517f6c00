import vectors { vec2 }
import ./samples { half_hours, measure }

// Judges a steady 1 m/s, with a swing that the fit misses. It explains 1 / (1 + swing²).
fn verdict(minutes: [Int], swing: F64 = 0.0) -> Text {
  judge(measure(minutes, hours => vec2(1.0 + if hours % 1.0 == 0.0 { swing } else { -swing }, 0.0)))
}

fn judge(measured: Record) -> Text {
  trusted = Trust(measured, Fit(measured, [])) catch refusal { return refusal.message() }
  trusted.warning() else "trusted"
}

const rough = "the record is under 28 days, so this yield is rough"

test "a record is refused under 15 days, and rough under 28" {
  (days, minutes_short, expected) = each(
    (15, 1, "the record is 14.99 days long, and a yield needs 15 days"),
    (15, 0, rough),
    (28, 1, rough),
    (28, 0, "trusted"),
  )
  expect verdict(half_hours(0, days) + [days * 1440 - minutes_short]) == expected
}

test "an outage counts toward the length, but the gap to a stray reading doesn't" {
  expect verdict(half_hours(0, 6) + half_hours(10, 16)) == too_little_watched("11.96")
  expect verdict(half_hours(0, 20) + [365 * 1440]) == rough
  expect verdict(half_hours(0, 14) + [365 * 1440])
    == "the record is 13.98 days long without the gaps to its stray readings, "
      + "and a yield needs 15 days"
}

fn too_little_watched(days: Str) -> Text {
  "the record has {days} days in unbroken stretches of at least 12 hours, and a yield needs 15 days"
}

test "stretches that add up to under 15 days are refused, and under 28 are rough" {
  (days, minutes_short, expected) =
    each((15, 1, too_little_watched("14.99")), (15, 0, rough), (28, 1, rough), (28, 0, "trusted"))
  week = half_hours(-27, -20) + [-20 * 1440]
  expect verdict(week + half_hours(7, days) + [days * 1440 - minutes_short]) == expected
}

test "a stretch ends at a step of over 4 hours, and counts if it lasts 12" {
  // Each of 30 days has this many minutes of readings, which begin with the given step.
  (step, length, expected) = each(
    (240, 720, rough),
    (241, 720, too_little_watched("0.00")),
    (240, 719, too_little_watched("0.00")),
    (241, 961, rough),
  )
  one_day = [0] + List.filled_by((length - step) / 10, i => step + 10 * i) + [length]
  expect verdict(List.filled_by(30, i => one_day.map(at => 1440 * i + at)).join([])) == expected
}

test "long stretches don't excuse a record that's short without its strays" {
  (days, expected) = each((15, "the record is 14.83 days long"), (28, rough))
  expect verdict([0] + half_hours(0, days)[8..] + [days * 1440]).starts_with(expected)
}

fn too_sparse(hours: Str) -> Text {
  "the median time between readings is {hours} hours, and a yield needs 4 hours or less"
}

test "readings are refused if they're over 4 hours apart" {
  (step, expected) = each((240, "trusted"), (241, too_sparse("4.02")), (720, too_sparse("12.00")))
  expect verdict(List.filled_by(200, i => i * step)) == expected
  expect verdict([0, 28 * 1440]) == too_sparse("672.00")
  expect Refusal.too_sparse(4h + 1us).message() == too_sparse("4.01")
}

test "readings are too sparse only if more than half of the steps are over 4 hours" {
  // The steps are 12 hours and 1 hour by turns.
  minutes = List.filled_by(122, i => i / 2 * 780 + i % 2 * 720)
  expect verdict(minutes) == too_sparse("12.00")
  expect verdict(minutes[..121]) == too_little_watched("0.00")
}

test "sparse readings are refused after a short record, and before a poor fit" {
  expect verdict(List.filled_by(60, i => i * 270), 1.0).ends_with("15 days")
  expect verdict(List.filled_by(200, i => i * 270), 1.0) == too_sparse("4.50")
  expect verdict(List.filled_by(200, i => i * 210), 1.0).ends_with("80%")
}

test "too few long stretches are refused before a poor fit" {
  expect verdict(half_hours(0, 6) + half_hours(10, 16), 1.0) == too_little_watched("11.96")
}

// Judges a month of 1 m/s that runs up to 1970, and then these minutes and speeds.
fn verdict_after_month(flows: [(Int, F64)]) -> Text {
  month = half_hours(-30, 0).map(minute => (minute, 1.0))
  judge(Record((month + flows).map(((minute, speed)) => samples.reading(minute, speed, 70.0))))
}

fn zeros(minutes: [Int]) -> List<(Int, F64)> { minutes.map(minute => (minute, 0.0)) }

fn stalled(began: Str) -> Text {
  "the meter read zero for 6 hours or more from {began}, so it may have stopped"
}

test "zeros are refused if they span 6 hours within one stretch, however short that is" {
  (flows, began) = each(
    (zeros([0, 240, 360]), "1970-01-01T00:00:00Z"),
    ([(0, -0.0), (180, 0.0), (360, -0.0)], "1970-01-01T00:00:00Z"),
    (zeros([0, 600, 780, 960]), "1970-01-01T10:00:00Z"),
  )
  expect verdict_after_month(flows) == stalled(began)
}

test "zeros are allowed if they're shorter, or broken by a gap or by any flow" {
  flows = each(
    zeros([0, 240, 359]) + [(400, 1.0)],
    zeros([0, 241, 360]),
    zeros([0, 120]) + [(180, 0.001)] + zeros([240, 360]),
  )
  expect verdict_after_month(flows) == "trusted"
}

test "the earliest spell of zeros is named, and not the longest" {
  flows = zeros([0]) + [(30, 1.0)] + zeros([60, 240, 420]) + [(450, 1.0)] + zeros(half_hours(1, 3))
  expect verdict_after_month(flows) == stalled("1970-01-01T01:00:00Z")
}

test "zeros are refused after too few long stretches, and before a poor fit" {
  visits = half_hours(0, 6) + half_hours(10, 16)
  expect judge(measure(visits, _ => vec2(0.0, 0.0))) == too_little_watched("11.96")
  expect verdict_after_month(zeros(half_hours(0, 30))) == stalled("1970-01-01T00:00:00Z")
}

test "a fit is refused under 80%, before rounding" {
  (swing, expected) = each(
    (0.4999, "trusted"),
    (0.5001, "the fit explains 79.9% of the flow, and a yield needs 80%"),
    (1.0, "the fit explains 50.0% of the flow, and a yield needs 80%"),
  )
  expect verdict(half_hours(0, 30), swing) == expected
}

test "a short record is refused before a poor fit, and a poor fit isn't just warned of" {
  expect verdict(half_hours(0, 10), 1.0).ends_with("15 days")
  expect verdict(half_hours(0, 20), 1.0).ends_with("80%")
}

test "rounding error doesn't make the share in a refusal negative" {
  expect Refusal.poor_fit(-1e-16).message().starts_with("the fit explains 0.0% ")
}
