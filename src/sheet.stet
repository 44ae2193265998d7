// Reads the CSV files that people keep in spreadsheets.
import csv
import ./names { Name }

// What's wrong with a file, and the line that it's on.
pub data Mistake { line: Int, message: Text }

// A record, and the line that it was read from.
pub data Row<T> { line: Int, cells: T }

// Reads the name in a cell that has to be filled in.
pub fn Row.name(self, column: Str, typed: Str) -> Name {
  name = Name(typed)
  if name.key.is_empty() { fail @mistake("{column} is blank") }
  name
}

pub fn Row.mistake(self, take message: Text) -> Mistake { Mistake { line: @line, message } }

// Returns the rows that aren't blank. Every field of T needs a column unless it's in `optional`,
// so that a misspelled heading can't turn a rule off. The column `list` has names with ; between.
pub fn read<T: csv.Csv + Owned>(
  text: Str,
  optional: [Str] = [],
  list: Str? = none,
) -> List<Row<T>> {
  read_rows<T>(text, optional, list) catch e {
    fail match e {
      Mistake(mistake) => mistake
      csv.ParseError(error) => Mistake { line: error.line, message: "{error.kind.message()}" }
      csv.RecordError(error) => Mistake {
        line: error.line,
        message: "{error.column}: {error.message}",
      }
    }
  }
}

fn read_rows<T: csv.Csv + Owned>(text: Str, optional: [Str], list: Str?) -> List<Row<T>> {
  var reader = csv.named_reader(text, ',')
  refuse_joined_rows(reader.names, reader.line)
  reader.rename_columns(heading => Name(heading).key.replace(" ", "_"))
  for column in csv.column_names<T>() {
    if not reader.names.has(column) and not optional.has(column) {
      fail Mistake { line: reader.line, message: "there's no column called {column}" }
    }
  }

  options = csv.RecordOptions { allow_missing: optional, trim_cells: true }
  var rows = List<Row<T>>()
  while reader.next() {
    if reader.row.all(cell => cell.is_blank()) { continue }
    refuse_joined_rows(reader.row, reader.line) catch mistake {
      // A long list with commas and line breaks looks just the same.
      if list is some(column)
          and reader.get(column) is some(cell)
          and cell.split(';').any(names.may_be_a_list) {
        fail Mistake { ..mistake, message: "{mistake.message}, and put ; between {column}" }
      }

      fail mistake
    }

    rows.push(Row { line: reader.line, cells: reader.decode<T>(options) })
  }

  rows
}

// Two stray quotes, such as ditto marks, make one cell of all that lies between them. If that takes
// in a row, the cells hold a line break and a row's worth of commas.
fn refuse_joined_rows(cells: [Text], line: Int) {
  if cells.any(cell => cell.has('\n')) and cells.sum(cell => cell.count(",")) >= cells.size - 1 {
    fail Mistake {
      line,
      message: "a quoted cell seems to run into the next row, so take out its quotes or line breaks",
    }
  }
}
