test "two periods take as long to separate as one takes to gain a cycle, if it ever does" {
  expect days_to_separate(12h, 13h) == 6.5
  expect days_to_separate(12h, 12h) is none
}

test "the length of record that a note asks for is rounded up, so that it is enough" {
  // These take 1.357 days, exactly 1.7, and 1.045.
  (hours, needed) = each((19, "1.4"), (17, "1.7"), (23, "1.1"))
  rival = Rhythm { name: "A", period: 12h }
  drop = Dropped { rhythm: Rhythm { name: "B", period: 1h * hours }, reason: :too_close(rival) }
  expect explain(drop)
    == "too close to A (12.00 h). Separating them takes a record of {needed} days"
}

test "the note for a patchy record blames the readings" {
  expect explain(Dropped { rhythm: Rhythm { name: "A", period: 12h }, reason: :too_patchy })
    == "the readings are too few or too patchy to tell it from the rest of the fit"
}
