import ./fixtures { Files, one_cube_samples }

// The runs are 11 and 12, then 13, and then 14, which is of a stronger mix.
const log = """
  11,2027-03-01,A,8,P
  12,2027-03-01,A,8,P
  13,2027-03-01,A,8,P
  14,2027-03-01,B,8,P
  """

fn statuses_of(files: Files) -> List<Status> {
  files.assess().assessment.findings.map(finding => finding.status)
}

// Each cube is given as "ticket,date,mix,age,strength", and is a sample by itself.
fn statuses_in(loads: Str, cubes: [Str]) -> List<Status> {
  statuses_of(Files(loads, one_cube_samples(cubes)))
}

fn statuses(cubes: [Str]) -> List<Status> { statuses_in(log, cubes) }

test "a sample speaks for its own run and no other" {
  expect statuses(["12,,A,28,45"]) == [:supported, :undersampled, :undersampled]
  expect statuses(["12,,A,28,29", "13,,A,28,30"]) == [:in_doubt, :supported, :undersampled]
}

test "a run's second sample isn't lent to the next run" {
  expect statuses(["11,,A,28,45", "12,,A,28,45"]) == [:supported, :undersampled, :undersampled]
}

test "a run waits for the final test, and a late one leaves it undersampled" {
  expect statuses(["11,,A,7,45", "13,,A,28,", "14,,B,56,45"])
    == [:awaiting, :awaiting, :undersampled]
}

test "a pass doesn't cancel a failure" {
  expect statuses(["11,,A,28,90", "12,,A,28,29"])[0] == :in_doubt
}

test "a sample that could be from several runs supports none of them" {
  expect statuses(["1?,,A,28,45", "1?,,A,28,45"]) == [:undersampled, :undersampled, :undersampled]
}

test "a smudged sample supports a run that has all of its candidates" {
  loads = "11,2027-03-01,A,8,P\n12,2027-03-01,A,8,P\n23,2027-03-01,A,8,P"
  expect statuses_in(loads, ["1?,,A,28,45"]) == [:supported, :undersampled]
}

test "a smudged sample that's awaited holds up every run that it could be from" {
  expect statuses(["11,,A,28,45", "1?,,A,28,"]) == [:awaiting, :undersampled, :undersampled]
}

test "a smudged sample that fails puts every candidate in doubt" {
  passes = ["11,,A,28,45", "13,,A,28,45", "14,,B,28,45"]
  expect statuses(passes + ["1?,,A,28,29"]) == [:in_doubt, :in_doubt, :supported]
  expect statuses(passes + ["1?,,,28,39"]) == [:in_doubt, :in_doubt, :in_doubt]
  expect statuses(passes + ["1?,,,28,40"]) == [:supported, :supported, :supported]
}

test "a smudge over a letter such as ß doesn't rule its load out" {
  loads = "ß1,2027-03-01,A,8,P\nx1,2027-03-02,A,8,P"
  expect statuses_in(loads, ["ß1,,A,28,45", "?1,,A,28,29"]) == [:in_doubt, :in_doubt]
}

test "a smudge over a letter whose mark is stored apart from it doesn't rule its load out" {
  ticket = each("กี1", "की1", "x\u{304}1")
  loads = "{ticket},2027-03-01,A,8,P\nz1,2027-03-02,A,8,P"
  expect statuses_in(loads, ["{ticket},,A,28,45", "?1,,A,28,29"]) == [:in_doubt, :in_doubt]
}

test "a label that the log contradicts can raise doubt, but can't give support" {
  expect statuses(["13,2027-03-02,A,28,45"]) == [:undersampled, :undersampled, :undersampled]
  expect statuses(["13,2027-03-02,A,28,29"]) == [:undersampled, :in_doubt, :undersampled]
  expect statuses_in("11,2027-03-01,A,8,P", ["11,2027-03-01,B,28,39"]) == [:in_doubt]
}

test "a smudge on the stronger mix that a label names doesn't turn a failure into a pass" {
  loads = "11,2027-03-01,A,8,P"
  expect statuses_in(loads, ["11,,A,28,45", "11,,{each("B", "B*")},28,39"]) == [:in_doubt]
  expect statuses_in(loads, ["11,,A,28,45", "11,,B*,28,40"]) == [:supported]

  // Nothing on this label speaks against mix A.
  expect statuses_in(loads, ["11,,A,28,45", "11,2027-03-02,,28,39"]) == [:supported]
}

test "a failure that's wrong in two fields reaches the loads that fit a legible one" {
  passes = ["11,,A,28,45", "13,,A,28,45", "14,,B,28,45"]
  expect statuses(passes + ["?3,2027-04-01,Z,28,29"]) == [:supported, :in_doubt, :supported]
  expect statuses(passes + ["?3,2027-04-01,B,28,29"]) == [:supported, :in_doubt, :in_doubt]
  expect statuses(passes + ["9,????-??-??,Z,28,29"]) == [:in_doubt, :in_doubt, :in_doubt]

  // Its mix fits no rules, so it's judged as load 13, and not as the stronger 14.
  expect statuses(passes + ["?3,2027-04-01,Z,28,30"]) == [:supported, :supported, :supported]
}

test "a field with no letter or digit doesn't narrow a failure down to the loads that it fits" {
  loads = "1,2027-03-01,A,8,P\n22,2027-03-02,A,8,P"
  passes = ["1,,A,28,45", "22,,A,28,45"]
  expect statuses_in(loads, passes + ["??,2027-04-01,Z,28,29"]) == [:in_doubt, :in_doubt]
  expect statuses_in(loads, passes + ["2?,2027-04-01,Z,28,29"]) == [:supported, :in_doubt]
}

test "a stray label is judged by every mix that it fits, even if its loads have just one" {
  expect statuses_in("11,2027-03-01,A,8,P", ["11,,A,28,45", "9,2027-04-01,?,28,39"]) == [:in_doubt]
}

// Each of these is a run by itself. Mix G needs any 3 results in a row to average 35.
const five_days = """
  1,2027-03-01,G,8,P
  2,2027-03-02,G,8,P
  3,2027-03-03,G,8,P
  4,2027-03-04,G,8,P
  5,2027-03-05,G,8,P
  """

test "a weak group puts in doubt every run from its first result to its last" {
  expect statuses_in(five_days, ["5,,G,28,50", "4,,G,28,34", "1,,G,28,35", "2,,G,28,35"])
    == [:in_doubt, :in_doubt, :in_doubt, :in_doubt, :supported]
}

test "an early test has no place among consecutive results" {
  expect statuses_in(five_days, ["1,,G,28,34", "2,,G,7,60", "3,,G,28,34", "4,,G,28,34"])
    == [:in_doubt, :in_doubt, :in_doubt, :in_doubt, :undersampled]
}

test "a failure with no result never breaks up a weak group" {
  // S2 makes a good pair with either neighbour, but they make a weak one around load 3.
  loads = five_days.replace("G", "H")
  cubes = "S1,a,1,,H,28,34\nS2,a,2,,H,56,39\nS4,a,4,,H,28,34"
  expect statuses_of(Files(loads, cubes, rules: "H,2,,28,30,1,40,2,35"))[2] == :in_doubt
}

test "another mix's results neither help nor hurt a group" {
  loads = five_days + "\n6,2027-03-02,A,8,P"
  expect statuses_in(loads, ["1,,G,28,35", "6,,A,28,30", "2,,G,28,35", "3,,G,28,35"])
    == [:supported, :supported, :supported, :supported, :undersampled, :undersampled]
}

test "until a group is complete, a result under its mean has to wait" {
  expect statuses_in(five_days, ["1,,G,28,34", "2,,G,28,35"])[..2] == [:awaiting, :supported]
  expect statuses_in(five_days, ["1,,G,28,34", "2,,G,28,35", "3,,G,28,36"])[..2]
    == [:supported, :supported]
}

test "a missing cube doesn't let a truck's stronger sample keep its failed one out of a group" {
  second_cube = each("S2,b,2,,G,28,30", "S2,b,2,,G,28,", "S2,b,2,,G,56,30", "")
  cubes = """
    S1,a,1,,G,28,40
    S1,b,1,,G,28,40
    S2,a,2,,G,28,30
    {second_cube}
    S3,a,2,,G,28,60
    S3,b,2,,G,28,60
    S4,a,3,,G,28,40
    S4,b,3,,G,28,40
    """
  expect statuses_of(Files(five_days, cubes, rules: "G,1,,28,30,2,33,3,38"))[..3]
    == [:in_doubt, :in_doubt, :in_doubt]
}

test "a result above its truck's failure with no result still gives the mix enough results" {
  expect statuses_in(five_days, ["1,,G,28,34", "2,,G,56,29", "2,,G,28,60", "3,,G,28,60"])[..3]
    == [:supported, :in_doubt, :supported]
}
