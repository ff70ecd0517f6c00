test "only a leap year has 366 days" {
  (year, days) = each((1900, 365), (2000, 366), (2027, 365), (2028, 366), (2100, 365), (2200, 365))
  expect step_count(year) == 144 * days
}

test "in every year, each month's steps run from its first midnight to ten to its last" {
  for year in 1900..=2200 {
    for month in 1..=12 {
      (first, end) = steps_of(year, month)
      name = time.YearMonth { year, month }
      expect time_of_step(year, first) == time.parse("{name}-01T00:00:00Z")
      expect time_of_step(year, end - 1) == time.parse("{name.last_day()}T23:50:00Z")
    }
  }
}
