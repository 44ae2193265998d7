import ./fixtures { loads_of }

// Splits loads that are given as (day, mix, m3), and returns how many each run has.
fn run_sizes(loads: [(Int, Str, Str)]) -> List<Int> {
  var rows = ""
  for ticket, (day, mix, m3) in loads { rows.add("{ticket},2027-03-0{day},{mix},{m3},P\n") }
  split(loads_of(rows)).map(run => run.loads.size)
}

expect run_sizes([]) == []

test "a run ends at the limit on loads" {
  expect run_sizes([(1, "A", "8"); 4]) == [2, 2]
  expect run_sizes([(1, "A", "8"); 5]) == [2, 2, 1]
}

test "a run may reach the limit on volume, but not pass it" {
  expect run_sizes([(1, "V", "8"), (1, "V", "8"), (1, "V", "4")]) == [3]
  expect run_sizes([(1, "V", "8"), (1, "V", "8"), (1, "V", "4.001")]) == [2, 1]
}

test "a truck that's over the limit is a run by itself" {
  expect run_sizes([(1, "V", "1"), (1, "V", "25"), (1, "V", "1")]) == [1, 1, 1]
}

test "a run never crosses a date or a mix" {
  expect run_sizes([(1, "A", "8"), (2, "A", "8"), (2, "B", "8")]) == [1, 1, 1]
}

test "another mix's truck doesn't interrupt a run" {
  expect run_sizes([(1, "A", "8"), (1, "B", "8"), (1, "A", "8")]) == [2, 1]
}
