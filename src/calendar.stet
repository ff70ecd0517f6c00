// A UTC calendar year in steps of ten minutes, which are numbered from 0.
import time { Date }

pub type Year = Int where 1900 <= it <= 2200

pub const step_minutes = 10
pub const steps_per_hour = 60 / step_minutes

pub fn time_of_step(year: Year, step: Int) -> Moment {
  Date { year, month: 1, day: 1 }.start_of_day() + 1m * (step_minutes * step)
}

// January is 1. Month 13 starts where the year ends.
pub fn first_step(year: Year, month: Int) -> Int {
  require 1 <= month <= 13

  first_day = if month == 13 {
    Date { year: year + 1, month: 1, day: 1 }
  } else {
    Date { year, month, day: 1 }
  }

  24 * steps_per_hour * time.days_between(Date { year, month: 1, day: 1 }, first_day)
}

pub fn step_count(year: Year) -> Int { first_step(year, 13) }

// Returns the first of a month's steps, and the one after its last.
pub fn steps_of(year: Year, month: time.Month) -> (Int, Int) {
  claim 0 <= result.0 <= result.1 <= step_count(year)
  claim result.1 - result.0 == 144 * time.days_in_month(year, month)

  (first_step(year, month), first_step(year, month + 1))
}

spec fn is_in_month(year: Year, step: Int, month: time.Month) -> Bool {
  steps_of(year, month).0 <= step < steps_of(year, month).1
}

pub proof fn each_step_is_in_one_month(year: Year, step: Int) {
  require 0 <= step < step_count(year)

  claim any month in 1..=12 { is_in_month(year, step, month) }
  claim every month in 1..=12 {
    every earlier in 1..month {
      not (is_in_month(year, step, earlier) and is_in_month(year, step, month))
    }
  }
}
