import ./fixtures { Files, one_cube_samples }

const log = "11,2027-03-01,G,8,P\n12,2027-03-01,G,8,P\n23,2027-03-01,G,8,P"

// Each cube is given as "ticket,date,mix,age,strength", and is a sample by itself.
fn spare_among(cubes: [Str]) -> List<Bool> {
  site = Files(log, one_cube_samples(cubes)).assess()
  undercuts(site.runs, site.assessment.evidence, proof_only(site.known_mixes))
    .map(rival => rival == Rival.result)
}

test "all of a load's results are spare but the lowest, or the first of those" {
  expect spare_among(["11,,,28,41", "11,,,28,40", "11,,,28,40", "12,,,28,50"])
    == [true, false, true, false]
}

test "a spare result may be smudged, but the lower one has to fit its load alone" {
  expect spare_among(["11,,,28,40", "1?,,,28,41", "2?,,,28,41"]) == [false, true, false]
  expect spare_among(["?3,,,28,40", "23,,,28,41"]) == [false, true]
  expect spare_among(["{each("1?,,", "11,2027-03-02,")},28,40", "11,,,28,41"]) == [false, false]
}

test "a sample with no result isn't spare, and makes no other spare" {
  expect spare_among(["11,,,{each("7,20", "28,", "56,35", "56,20", "56,50")}", "11,,,28,41"])
    == [false, false]
}
