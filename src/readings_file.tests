import random
import ./speeds { ReadingSpeed }

const first_rows = "time,speed,direction\n2026-03-01T00:00:00Z,1.5,70\n"

test "columns are found by name, and readings are put in order of time" {
  text = "Direction, depth, Time, Speed\r\n250, 9, 2026-03-01 00:20, 2\r\n"
    + "70.5, 9, 2026-03-01T01:00:00+01:00, 1\r\n360, 9, 2026-03-01 05:00:00, 0\r\n"
  parsed = parse(text, :toward)
  expect parsed.readings.map(reading => "{reading.speed} {reading.toward}").join(", ")
    == "1 070.5°, 2 250.0°, 0 000.0°"
  expect parsed.length() == 5h
  expect parsed.usual_step() == 20m
}

test "every row becomes one reading, with its own speed and bearing" (
  flows: List<(ReadingSpeed, Bearing)>,
  convention: Convention,
  seed: u8,
) {
  var expected = List<Reading>(), rows = List<Text>()
  for i, (speed, toward) in flows + [(0.0, bearing.north), (9.0, bearing.north)] {
    taken = Moment.epoch() + 250ms * (i * i)
    tenths = (toward.tenths + if convention is :from { 1800 } else { 0 }) % 3600
    expected.push(Reading { time: taken, speed, toward })
    rows.push("{taken},{speed},{F64(tenths) / 10.0}")
  }

  var rng = random.new(seed)
  rng.shuffle(edit rows)
  expect parse("time,speed,direction\n{rows.join("\n")}", convention).readings == expected
}

test "a time without seconds is accepted just when it would be with :00, and means the same" {
  for date in ["2026-03-01T", "2028-02-29 ", "2026-02-29T", "0000-01-01t", "9999-12-31T", ""] {
    for clock in ["00:00", "14:30", "23:59", "24:00", "15:60", "4:30", "14:3é"] {
      for offset in ["", "Z", "z", "+01:00", "-03:30", "+0545", "-01", "+24:00", "+1", " Z", "é"] {
        expect parse_time("{date}{clock}{offset}") == parse_time("{date}{clock}:00{offset}")
      }
    }
  }
}

test "a time is read as UTC, whether it has its seconds, its offset, both or neither" {
  (clock, offset) = each(("14:30", ""), ("14:30", "Z"), ("15:30", "+01:00"), ("11:00", "-0330"))
  expect parse_time("2026-03-01T{clock}{each("", ":00")}{offset}")
    == Moment.from_seconds(1_772_375_400)
}

test "an hour alone or a fraction of a minute is refused, and not misread" {
  clock = each("14", "14:30:", "14:30.5", "14:30,5")
  expect parse_time("2026-03-01T{clock}{each("", "Z", "+01", "+01:00")}") is none
}

test "a spreadsheet's byte-order mark and blank lines lose no reading" {
  expect parse("\u{FEFF}{first_rows}\n2026-03-01 00:10,1,70\n\n", :toward).readings.size == 2
}

test "a decimal comma or a second column of speeds is refused, and not misread" {
  expect parse("{first_rows}2026-03-01 00:10,1,5,70", :toward) fails Invalid { .. }

  twice = "time,speed,direction,Speed\n2026-03-01 00:00,1,70,2\n2026-03-01 00:10,1,70,2"
  expect parse(twice, :toward) fails Invalid { .. }
}

test "water that comes from the west goes east" {
  reading = parse("{first_rows}2026-03-01T00:10:00Z,2,270", :from).readings[1]
  expect "{reading.toward}" == "090.0°"
  expect reading.velocity().x == 2.0
}

test "a missing or impossible value is refused, and not skipped" {
  bad = each("", "NaN", "inf", "-1", "999", "1e400")
  expect parse("{first_rows}{bad},1,70", :toward) fails Invalid {
    message: "line 3: the time must look like 2026-03-01T14:30:00Z",
  }

  expect parse("{first_rows}2026-03-01 00:10,{bad},70", :toward) fails Invalid {
    message: "line 3: the speed must be from 0 to 9 metres a second",
  }

  expect parse("{first_rows}2026-03-01 00:10,1,{bad}", :toward) fails Invalid {
    message: "line 3: the direction must be from 0 to 360 degrees",
  }
}

test "a file that isn't one meter's record is refused" {
  expect parse(first_rows, :toward) fails Invalid {
    message: "a record needs at least two readings",
  }

  expect parse("{first_rows}2026-03-01T02:00:00+02:00,1,70", :toward) fails Invalid {
    message: "two readings have the time 2026-03-01T00:00:00Z",
  }

  expect parse("time,speed\n", :toward) fails Invalid {
    message: "the first row must name a column \"direction\"",
  }

  expect parse(each("", "{first_rows}2026-03-01 00:10,1"), :toward) fails Invalid { .. }
}
