// What a turbine makes through a year at one heading.
import time
import ./calendar { Year, steps_per_hour }
import ./power_curve { Kilowatts }

// There's a power for each of the year's steps.
pub data Production { year: Year, powers: List<Kilowatts> }
  where powers.size == calendar.step_count(year)

fn megawatt_hours(powers: [Kilowatts]) -> F64 {
  powers.sum(power => F64(power)) / F64(1000 * steps_per_hour)
}

// The year's yield, in MWh.
pub fn Production.total(self) -> F64 { megawatt_hours(@powers) }

pub fn Production.in_month(self, month: time.Month) -> F64 {
  spec steps = calendar.steps_of(@year, month)
  claim identical(result, megawatt_hours(@powers[steps.0..steps.1]))

  (first, end) = calendar.steps_of(@year, month)
  megawatt_hours(@powers[first..end])
}

pub fn Production.mean_power(self) -> F64 { @powers.sum(power => F64(power)) / F64(@powers.size) }

pub fn Production.share_generating(self) -> F64 {
  F64(@powers.count(power => power > 0.0)) / F64(@powers.size)
}

pub fn Production.longest_lull_minutes(self) -> Int {
  var longest = 0, lull = 0
  for power in @powers {
    lull = if power > 0.0 { 0 } else { lull + calendar.step_minutes }
    longest = max(longest, lull)
  }

  longest
}
