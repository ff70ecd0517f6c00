test "a list with a mistake is refused" {
  hours = each("0", "-12", "", "NaN", "1e300", "1e-300")
  expect parse("name,hours\nM2,{hours}") fails Invalid {
    message: "line 2: the period must be a positive number of hours",
  }

  expect parse("name,hours\nM2,12\nM2,6") fails Invalid { message: "line 3: M2 is listed twice" }
  expect parse("name,hours\nM2,12\nK1,24\nM2,6") fails Invalid {
    message: "line 4: M2 is listed twice",
  }

  expect parse("name,hours\n ,12") fails Invalid { message: "line 2: the rhythm needs a name" }
  expect parse("name,hours\n") fails Invalid { message: "no rhythms are listed" }
}
