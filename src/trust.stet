// Whether a record and its fit are good enough to predict a year from.
import time
import ./fit { Fit }
import ./record { Record }
import ./strays { length_without_strays }
import ./stretches { micros_watched, never_stalls }

const day = 24h
const least_days = 15
const ample_days = 28
const most_hours_apart = 4
const least_explained = 0.8

pub type Trust { pub readonly explained: F64, pub readonly is_rough: Bool }

pub type Refusal =
  | too_short(length: Duration, has_strays: Bool)
  | too_sparse(step: Duration)
  | too_little_watched(watched: Duration)
  | stalled(began: Moment)
  | poor_fit(explained: F64)

pub spec fn is_enough(measured: Record, found: Fit) -> Bool {
  length_without_strays(measured) >= 360h
    and measured.usual_step() <= 4h
    and micros_watched(measured.readings) >= 360h.micros()
    and never_stalls(measured.readings)
    and found.share_explained(measured) >= 0.8
}

pub fn Trust.new(measured: Record, found: Fit) -> Trust {
  claim succeeds == is_enough(measured, found)
  claim if succeeds {
    result.is_rough
      == (length_without_strays(measured) < 672h
        or micros_watched(measured.readings) < 672h.micros())
  }

  length = length_without_strays(measured)
  if length < day * least_days { fail Refusal.too_short(length, length < measured.length()) }

  step = measured.usual_step()
  if step > 1h * most_hours_apart { fail Refusal.too_sparse(step) }

  watched = stretches.time_watched(measured)
  if watched < day * least_days { fail Refusal.too_little_watched(watched) }

  if stretches.first_stall(measured) is some(began) { fail Refusal.stalled(began) }

  explained = found.share_explained(measured)
  if not (explained >= least_explained) { fail Refusal.poor_fit(explained) }  // NaN is refused too.

  Trust { explained, is_rough: min(length, watched) < day * ample_days }
}

pub fn Trust.warning(self) -> Text? {
  if @is_rough {
    "the record is under {ample_days} days, so this yield is rough"
  } else {
    none
  }
}

// Each figure is kept from rounding to the one that's needed, which would make no sense.
pub fn Refusal.message(self) -> Text {
  match self {
    :too_short(length, has_strays) => {
      strays = if has_strays { " without the gaps to its stray readings" } else { "" }
      "the record is {too_few_days(length)} days long{strays}, and a yield needs {least_days} days"
    }
    :too_sparse(step) => {
      hours = max(step.float_seconds() / 3600.0, F64(most_hours_apart) + 0.01).to_fixed(2)
      "the median time between readings is {hours} hours, "
        + "and a yield needs {most_hours_apart} hours or less"
    }
    :too_little_watched(watched) =>
      "the record has {too_few_days(watched)} days in unbroken stretches "
        + "of at least {stretches.least_hours} hours, and a yield needs {least_days} days"
    :stalled(began) => "the meter read zero for {stretches.stall_hours} hours or more "
      + "from {time.Timestamp.of(began)}, so it may have stopped"
    :poor_fit(explained) => {
      needed = 100.0 * least_explained
      percent = (100.0 * explained).clamp(0.0, needed - 0.1).to_fixed(1)
      "the fit explains {percent}% of the flow, and a yield needs {needed}%"
    }
  }
}

fn too_few_days(length: Duration) -> Text {
  min(length.float_seconds() / day.float_seconds(), F64(least_days) - 0.01).to_fixed(2)
}
