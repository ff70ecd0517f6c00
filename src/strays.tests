import ./samples { half_hours, taken_at }

test "a gap counts toward the length if it's at most five times the shorter visit" {
  (gap_minutes, length) = each((5 * 1440, 24h * 13), (5 * 1440 + 1, 24h * 8))
  week = half_hours(-7, 0) + [0]
  day = (half_hours(0, 1) + [1440]).map(minute => minute + gap_minutes)
  order = each(1, -1)
  expect length_without_strays(taken_at((week + day).map(minute => order * minute))) == length
}
