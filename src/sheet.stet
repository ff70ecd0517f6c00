// What the input files share: CSV whose first row names its columns.
import csv

// Why a file was refused, in words for the user.
pub data Invalid { message: Text }

pub fn Invalid.at(line: Int, problem: Str) -> Invalid {
  Invalid { message: "line {line}: {problem}" }
}

fn find_columns(names: [Text], columns: [Str]) -> List<Int> {
  for column in columns {
    if names.count(name => name == column) > 1 {
      fail Invalid { message: "the first row names the column \"{column}\" more than once" }
    }
  }

  columns.map(column => {
    names.find_where(name => name == column)
      else fail Invalid { message: "the first row must name a column \"{column}\"" }
  })
}

// Passes `handle` each row's line number and its trimmed cells, in the order of `columns`.
pub fn each_row(text: Str, columns: [Str], handle: fn(Int, [Text]) fails Invalid) {
  {
    // csv.named_reader would refuse unused columns that share a name.
    var reader = csv.reader(text, ',')
    _ = reader.next()
    names = reader.row.map(name => name.trim().lower_ascii())
    positions = find_columns(names, columns)
    while reader.next() {
      if reader.row.size != names.size {
        fail csv.ParseError { line: reader.line, kind: :wrong_cell_count }
      }

      handle(reader.line, positions.map(at => copy reader.row[at].trim()))
    }
  } catch csv.ParseError(e) {
    fail Invalid { message: "{e}" }
  }
}
