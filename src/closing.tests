import ./fixtures { Assessed, Files }

// Loads 1 and 2 are one run. Mix A's minimum is 30, at 28 to 30 days.
const log = "1,2027-03-01,A,8,Slab;Wall\n2,2027-03-01,A,8,Slab"

// Each row is given as "tickets,action,samples,lowest", and is about the slab.
fn closing_of(cubes: Str, rows: [Str]) -> (Closing, Assessed) {
  decided = List.filled_by(rows.size, at => "N{at},Slab,2027-03-01,{rows[at]}").join("\n")
  site = Files(log, cubes, decisions: decided).assess()
  (Closing(site.decisions else panic("there's a file of them"), site.runs, site.assessment), site)
}

fn closes_load_1(cubes: Str, rows: [Str]) -> Bool {
  closed = closing_of(cubes, rows).0.closed.keys()
  expect closed.all(portion => portion == Portion { part: "slab", run: 0, load: 0 })
  not closed.is_empty()
}

test "a removal closes its load in its own part, whatever the samples show" {
  expect closes_load_1(each("", "S1,a,1,,,28,9", "S1,a,1,,,28,45"), ["1,removed,,"])
}

test "an acceptance needs no covering for a lack of samples, and leaves a supported load alone" {
  expect closes_load_1("", ["1,accepted,,"])
  expect not closes_load_1("S1,a,1,,,28,45", [each("1,accepted,,", "1,accepted,S1,45")])
}

test "an acceptance has to name each sample, and allow for its lowest cube" {
  cubes = "S1,a,2,,,28,25\nS1,b,2,,,28,29"
  expect closes_load_1(cubes, ["1,accepted,S1,25"])
  expect not closes_load_1(cubes, [each("1,accepted,S1,25.01", "1,accepted,,")])
}

test "a late cube has to be allowed for, but not an early one or one that's due" {
  failed = "S1,a,1,,,28,25\nS1,b,1,,,"
  expect closes_load_1(failed + each("27,9", "28,", "56,25"), ["1,accepted,S1,25"])
  expect not closes_load_1(failed + each("28,24.99", "56,24.99"), ["1,accepted,S1,25"])
}

const two_failures = "S1,a,1,,,28,25\nS2,a,2,,,28,26"

test "any one decision is enough to close a load, but decisions don't add up" {
  expect closes_load_1(two_failures, ["1,accepted,S1,25", "1,accepted,S1;S2,25", "1,accepted,,"])
  expect not closes_load_1(two_failures, ["1,accepted,S1,25", "1,accepted,S2,25"])
}

test "the rulings are in the file's order, with their loads in the run's" {
  (closing, site) = closing_of(two_failures, ["2,removed,,", "2;1,accepted,S1,25"])
  expect closing.rulings("slab", 0, [0, 1], site.runs, site.assessment) == [
    Ruling { reference: "N0", action: :removed, loads: [1], uncovered: [] },
    Ruling { reference: "N1", action: :accepted, loads: [0, 1], uncovered: [1] },
  ]
  expect closing.rulings("wall", 0, [0], site.runs, site.assessment) == []
}
