// What the two input files share: CSV whose first row names its columns.
import csv

// Why a file was refused, in words for the user.
pub data Invalid { message: Text }

pub fn Invalid.at(line: Int, problem: Str) -> Invalid {
  Invalid { message: "line {line}: {problem}" }
}

// Passes `handle` each row's line number and its trimmed cells, in the order of `columns`.
pub fn each_row(text: Str, columns: [Str], handle: fn(Int, [Text]) fails Invalid) {
  {
    var reader = csv.named_reader(text, ',')
    reader.rename_columns(name => name.trim().lower_ascii())
    positions = columns.map(column => {
      reader.names.find_where(name => name == column)
        else fail Invalid { message: "the first row must name a column \"{column}\"" }
    })

    while reader.next() {
      handle(reader.line, positions.map(at => copy reader.row[at].trim()))
    }
  } catch csv.ParseError(e) {
    fail Invalid { message: "{e}" }
  }
}
