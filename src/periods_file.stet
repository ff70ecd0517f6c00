// Reads the file that lists the rhythms and their periods.
import ./rhythms { Period, Rhythm }
import ./sheet { Invalid }

fn parse_period(hours: Str) -> Period? {
  Period.of(try Duration.from_float_seconds(3600.0 * (try hours.to_float())))
}

pub fn parse(text: Str) -> List<Rhythm> {
  var listed = List<Rhythm>()
  sheet.each_row(text, ["name", "hours"], (line, cells) => {
    name = cells[0]
    if name.is_empty() { fail Invalid.at(line, "the rhythm needs a name") }
    if listed.any(other => other.name == name) { fail Invalid.at(line, "{name} is listed twice") }

    period = parse_period(cells[1])
      else fail Invalid.at(line, "the period must be a positive number of hours")
    listed.push(Rhythm { name, period })
  })

  if listed.is_empty() { fail Invalid { message: "no rhythms are listed" } }

  listed
}
