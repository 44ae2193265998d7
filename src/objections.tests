import ./fixtures { Files, one_cube_samples }

// Each load is a run. G and H need any 2 results in a row to average 35, and J has no such rule.
const rules = "G,1,,28,30,1,30,2,35\nH,1,,28,30,1,30,2,35\nJ,1,,28,30,1,40,,"

// Load 1 is of the first of these mixes, and so on. Each cube is given as
// "ticket,date,mix,age,strength", and is a sample by itself.
fn against(load_mixes: Str, cubes: [Str]) -> List<List<Size>> {
  var loads = ""
  for at, mix in load_mixes.char_list() { loads.add("{at + 1},2027-03-01,{mix},8,P\n") }
  site = Files(loads, one_cube_samples(cubes), rules).assess()
  by_run(site.runs, site.assessment).map(samples => copy samples[..])
}

test "a sample is sound only if it passed, with a result of at least any required mean" {
  expect against("G", ["1,,,28,35", "1,,,28,90"]) == [[]]
  expect against("G", ["1,,,28,90", "1,,,{each("28,34.99", "28,29", "28,", "7,90", "56,90")}"])
    == [[1]]
  expect against("J", ["1,,,28,40", "1,,,28,39.99"]) == [[1]]
}

test "a sample that fails for another mix that it could be isn't sound for this one" {
  expect against("GJ", ["?,,,28,39", "?,,,28,40"]) == [[0], [0]]
}

test "outside a weak group, only a run's own samples are against it" {
  expect against("JJJ", ["1,,,28,20", "3,,,28,"]) == [[0], [], [1]]
}

test "a stretch of weak groups shares its unsound samples, in the laboratory's order" {
  cubes = ["4,,,28,33", "1,,,28,35", "2,,,28,34", "3,,,7,20", "5,,,28,50", "5,,,7,20"]
  expect against("GGGGG", cubes) == [[0, 2, 3], [0, 2, 3], [0, 2, 3], [0, 2, 3], [5]]
}

test "weak groups that only lie side by side make one stretch" {
  expect against("GGGG", ["1,,,28,31", "2,,,28,38", "3,,,28,38", "4,,,28,31"])
    == [[0, 3], [0, 3], [0, 3], [0, 3]]
}

test "a stretch ends at a run that's in no weak group, or at another mix" {
  expect against("GGGGG", ["1,,,28,31", "2,,,28,38", "4,,,28,38", "5,,,28,31"])
    == [[0], [0], [], [3], [3]]
  expect against("GGHH", ["1,,,28,31", "2,,,28,38", "3,,,28,38", "4,,,28,31"])
    == [[0], [0], [3], [3]]
}
