fn produce(year: Year, power_at: fn(Int) -> Kilowatts) -> Production {
  Production { year, powers: List.filled_by(calendar.step_count(year), step => power_at(step)) }
}

test "a steady 50 kW makes 1.2 MWh a day" {
  (year, total, february) = each((2027, 438.0, 33.6), (2028, 439.2, 34.8))
  made = produce(year, _ => 50.0)
  expect (made.total(), made.in_month(1), made.in_month(2)) == (total, 37.2, february)
  expect (made.mean_power(), made.share_generating(), made.longest_lull_minutes()) == (50.0, 1.0, 0)
}

test "the steps on each side of midnight count in their own month alone" {
  (busy, month) = each((0, 1), (60 * 144 - 1, 2), (60 * 144, 3), (366 * 144 - 1, 12))
  made = produce(2028, step => if step == busy { 6000.0 } else { 0.0 })
  expect made.total() == 1.0
  for other in 1..=12 {
    expect made.in_month(other) == if other == month { 1.0 } else { 0.0 }
  }
}

test "a lull runs on through a month's end, but not round the year's" {
  // The first and last two days have no power, and nor do the three from 30 January.
  made = produce(2027, step => if step / 144 is 0..=1 | 29..=31 | 363..=364 { 0.0 } else { 1e-6 })
  expect made.longest_lull_minutes() == 3 * 1440
  expect made.share_generating() == 358.0 / 365.0
}

test "a lull may start or end the year, or fill it" {
  busy = each(0, 365 * 144 - 1)
  expect produce(2027, step => if step == busy { 1.0 } else { 0.0 }).longest_lull_minutes()
    == 525_590
  expect produce(2027, _ => 0.0).longest_lull_minutes() == 525_600
}
