// Reads the current meter's file.
import time
import ./bearing { Bearing }
import ./record { Reading, Record }
import ./sheet { Invalid }
import ./speeds { max_reading_speed }

// What a file's directions mean: where the water is going, or where it comes from, as for wind.
pub type Convention = toward | from

fn Convention.destination(self, direction: Bearing) -> Bearing {
  claim result.angle_to(direction) == if self is :from { 1800 } else { 0 }

  match self {
    :toward => direction
    :from => direction.opposite()
  }
}

// Loggers often leave out the offset, which is then UTC, and the seconds.
fn parse_time(text: Str) -> Moment? {
  time.parse(text) else time.parse("{text}Z") else parse_without_seconds(text)
}

fn parse_without_seconds(text: Str) -> Moment? {
  up_to_minute = try text.slice(0, "2026-03-01T14:30".size)
  rest = text[up_to_minute.size..]
  if rest.starts_with(".") { return none }  // A fraction of a minute would become one of a second.

  offset = if rest.is_empty() { "Z" } else { rest }
  time.parse("{up_to_minute}:00{offset}")
}

pub fn parse(text: Str, convention: Convention) -> Record {
  var readings = List<Reading>()
  sheet.each_row(text, ["time", "speed", "direction"], (line, cells) => {
    taken = parse_time(cells[0])
      else fail Invalid.at(line, "the time must look like 2026-03-01T14:30:00Z")
    speed = speeds.parse(cells[1], line, most: max_reading_speed)
    direction = Bearing.read(cells[2])
      else fail Invalid.at(line, "the direction must be from 0 to 360 degrees")
    readings.push(Reading { time: taken, speed, toward: convention.destination(direction) })
  })

  Record(readings)
}
