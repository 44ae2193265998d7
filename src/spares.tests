import ./fixtures { loads_of, test_mixes }

const log = "11,2027-03-01,G,8,P\n12,2027-03-01,G,8,P\n23,2027-03-01,G,8,P"

// Each cube is given as "ticket,date,mix,age,strength", and is a sample by itself.
fn spare_among(cubes: [Str]) -> List<Bool> {
  var rows = ""
  for at, cube in cubes { rows.add("S{at},a,{cube}\n") }
  all_runs = runs.split(loads_of(log))
  paired = fixtures.samples_of(rows).map(sample => evidence.of(sample, all_runs, test_mixes()))
  standings(all_runs, paired, proof_only(test_mixes())).map(standing => standing.is_spare)
}

test "all of a load's results are spare but the lowest, or the first of those" {
  expect spare_among(["11,,,28,41", "11,,,28,40", "11,,,28,40", "12,,,28,50"])
    == [true, false, true, false]
}

test "a spare result may be smudged, but the lower one has to fit its load alone" {
  expect spare_among(["11,,,28,40", "1?,,,28,41", "2?,,,28,41"]) == [false, true, false]
  expect spare_among(["?3,,,28,40", "23,,,28,41"]) == [false, true]
  expect spare_among(["{each("1?,,", "11,2027-03-02,")},28,40", "11,,,28,41"]) == [false, false]
}

test "a sample with no result isn't spare, and makes no other spare" {
  expect spare_among(["11,,,{each("7,20", "28,", "56,35", "56,20", "56,50")}", "11,,,28,41"])
    == [false, false]
}
