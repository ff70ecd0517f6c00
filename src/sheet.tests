// All three input files are read by `each_row`.
fn rows_of(text: Str) -> List<(Int, List<Text>)> {
  var rows = List<(Int, List<Text>)>()
  each_row(text, ["speed", "kw"], (line, cells) => rows.push((line, copy cells)))
  rows
}

fn quoted(cell: Str) -> Text { "\"{cell.replace("\"", "\"\"")}\"" }

// Most are drawn from a few, so that they often share a name, or nearly have a needed one.
const spare_names = ["flag", " Flag", "", " ", "speed2", "k w", "time"]

test "unused columns never change what's read, whatever their names, places and cells" (
  unused: List<(u8, u8, Text)>,
) {
  var rows: List<List<Text>> = [["kW", " speed"], ["4", "0.7"], ["12", "1"]]
  for (place, choice, drawn) in unused {
    cell = drawn.replace("\n", " ").replace("\r", " ")  // These would add to a row's line number.
    name = spare_names.get(Int(choice) % 8) else "x{cell}"
    at = Int(place) % (rows[0].size + 1)
    for i, edit row in rows {
      row.insert(at, quoted(if i == 0 { name } else { cell }))
    }
  }

  expect rows_of(rows.map(row => row.join(",")).join("\n")) == [(2, ["0.7", "4"]), (3, ["1", "12"])]
}

test "a needed column that's there twice is refused and named, however it's written" {
  (header, column) = each(("speed,kw, Speed", "speed"), ("KW,x,speed,x,kw", "kw"), ("kw,kw", "kw"))
  expect rows_of(header) fails Invalid { message }
    and message == "the first row names the column \"{column}\" more than once"
}

test "a row with too few or too many cells is refused, even if it has all the needed ones" {
  expect rows_of("speed,kw,x,x\n1,2,a,b\n{each("1,2,a", "1,5,2,a,b")}") fails Invalid {
    message: "a row has a different number of cells than the header, on line 3",
  }
}
