// Reads the CSV files that people keep in spreadsheets.
import csv
import ./names { Name }

// What's wrong with a file, and the line that it's on. If a row seems to run into the next,
// `joined_cells` has its cells by their headings, since the caller may know what was meant.
pub data Mistake { line: Int, message: Text, joined_cells: Map<Text, Text> = Map() }

// A record, and the line that it was read from.
pub data Row<T> { line: Int, cells: T }

// Reads the name in a cell that has to be filled in.
pub fn Row.name(self, column: Str, typed: Str) -> Name {
  name = Name(typed)
  if name.key.is_empty() { fail @mistake("{column} is blank") }
  name
}

pub fn Row.mistake(self, take message: Text) -> Mistake { Mistake { line: @line, message } }

// Returns the rows that aren't blank. Every field of T needs a column unless it's in `optional`,
// so that a misspelled heading can't turn a rule off.
pub fn read<T: csv.Csv + Owned>(text: Str, optional: [Str] = []) -> List<Row<T>> {
  read_rows<T>(text, optional) catch e {
    fail match e {
      Mistake(mistake) => mistake
      csv.ParseError(error) => Mistake { line: error.line, message: "{error.kind.message()}" }
      csv.RecordError(error) => Mistake {
        line: error.line,
        message: "{error.column}: {error.message}",
      }
    }
  }
}

fn read_rows<T: csv.Csv + Owned>(text: Str, optional: [Str]) -> List<Row<T>> {
  var reader = csv.named_reader(text, ',')
  if seem_joined(reader.names) { fail Mistake { line: reader.line, message: joined_rows } }
  reader.rename_columns(heading => Name(heading).key.replace(" ", "_"))
  for column in csv.column_names<T>() {
    if not reader.names.has(column) and not optional.has(column) {
      fail Mistake { line: reader.line, message: "there's no column called {column}" }
    }
  }

  options = csv.RecordOptions { allow_missing: optional, trim_cells: true }
  var rows = List<Row<T>>()
  while reader.next() {
    if reader.row.all(cell => cell.is_blank()) { continue }
    if seem_joined(reader.row) {
      cells = List.filled_by(reader.row.size, at => (reader.names[at], reader.row[at]))
      fail Mistake { line: reader.line, message: joined_rows, joined_cells: Map.of_pairs(cells) }
    }

    rows.push(Row { line: reader.line, cells: reader.decode<T>(options) })
  }

  rows
}

// Two stray quotes, such as ditto marks, make one cell of all that lies between them. If that takes
// in a row, the cells hold a line break and a row's worth of commas.
fn seem_joined(cells: [Text]) -> Bool {
  cells.any(cell => cell.has('\n')) and cells.sum(cell => cell.count(",")) >= cells.size - 1
}

const joined_rows =
  "a quoted cell seems to run into the next row, so take out its quotes or line breaks"
