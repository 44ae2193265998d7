import ./fixtures { mistake_in }

data Pair { a: Text, b: Text }

Pair is csv.Csv

table Cell | typed: Str {
  plain    | "x"
  ditto    | `"`
  opening  | `"x`
  closing  | `x"`
  quoted   | `"x, y"`
}

// The middle column isn't one that's read.
test "a file with stray quotes is refused, or gives a row for each of its lines" {
  var text = "a,notes,b\n"
  for _ in 0..2 {
    text.add("{each(Cell.all).typed},{each(Cell.all).typed},{each(Cell.ditto, Cell.plain).typed}\n")
  }

  rows = read<Pair>(text) catch _ { return }
  expect rows.map(row => row.line) == [2, 3]
}

test "a stray quote in the headings doesn't swallow the first row" {
  expect read<Pair>("a,b,\"notes\n1,2,\"\n3,4,\n") fails Mistake { line: 1, .. }
}

test "a cell may have commas, quotes or line breaks, as a spreadsheet saves it" {
  rows = read<Pair>("a,\"site\nnotes\",b\n1,\"wet, cold\nlate\",2\n\"3,4,5\",\"\"\"\",6\n")
  expect rows == [
    Row { line: 3, cells: Pair { a: "1", b: "2" } },
    Row { line: 5, cells: Pair { a: "3,4,5", b: "6" } },
  ]
}

test "a missing heading is reported on the headings' own line" {
  expect mistake_in("\n\na,c\n1,2\n", text => read<Pair>(text)) == "3: there's no column called b"
}
