import ./fixtures { lab_heading, mistake_in, samples_in }

fn samples_of(rows: Str) -> List<Sample> { samples_in([lab_heading + rows]) }

// Each report is given as its rows.
fn samples_after(reports: [Text]) -> List<Sample> {
  samples_in(reports.map(rows => lab_heading + rows))
}

test "gathers each sample's cubes, wherever they're listed" {
  samples = samples_of("""
    S1,a,T1?,2027-03-01,A,7,21.5
    S2,a,,,,28,40
    s1,b,t1?,2027-03-01,a,28,
    """)
  expect samples.map(sample => sample.name.text) == ["S1", "S2"]
  expect samples[0].cubes == [Cube { age: 7, strength: 21.5 }, Cube { age: 28, strength: none }]
  expect samples[0].label.ticket.text == "T1?" and samples[1].label.ticket.text == "*"
}

test "a cube that's reported twice isn't counted twice" {
  expect mistake_in("S1,a,1,,A,28,40\ns1,A,1,,A,28,40", samples_of)
    == "3: cube A of sample s1 is already on line 2"
  expect mistake_in("02,01,1,,A,28,40\n2,1,1,,A,28,40", samples_of)
    == "3: cube 1 of sample 2 is already on line 2"
}

test "a sample has one label" {
  expect mistake_in(
    "S1,a,1,,A,28,40\nS1,b," + each("2,,A", "1,2027-03-01,A", "1,,B") + ",28,40",
    samples_of,
  ) == "3: sample S1 has another ticket, date or mix on an earlier line"
}

test "refuses a row that can't be understood" {
  expect mistake_in(",a,1,,A,28,40", samples_of) == "2: sample is blank"
  expect mistake_in("S1,,1,,A,28,40", samples_of) == "2: cube is blank"
  expect mistake_in("S1,a,1,,A,-1,40", samples_of) == "2: age: must be 0 to 100000"
  expect mistake_in("S1,a,1,,A,28,3?", samples_of)
    == "2: strength: must be a number with at most 2 decimal places"
  expect mistake_in("S1,a,1,1/3/27,A,28,40", samples_of)
    == "2: date: must be a date such as 2027-03-01, or 2027-03-0? if it's smudged"
}

test "a later report brings a due cube up to date, in the place and spelling that it first had" {
  (row, cube) = each(
    ("28,41", Cube { age: 28, strength: 41 }),
    ("29,41", Cube { age: 29, strength: 41 }),
    ("56,", Cube { age: 56, strength: none }),
  )
  samples = samples_after([
    "S2,b,T1?,,A,28,\nS2,a,T1?,,A,7,20",
    "",
    "S1,b,,,,28,40\ns2,c,t1?,*,a,28,42\n s2 ,B,t1?,,a,{row}",
  ])
  expect samples.map(sample => sample.name.text) == ["S2", "S1"]
  expect samples[0].label.ticket.text == "T1?" and samples[0].label.mix.text == "A"
  expect samples[0].cubes == [cube, Cube { age: 7, strength: 20 }, Cube { age: 28, strength: 42 }]
}

test "a cube that a later report repeats isn't counted twice" {
  expect samples_after(["S1,a,1,,A,28,40", "S1,a,1,,A,28,40.00", "s1,A,1,,A,28,40"])
    == samples_of("S1,a,1,,A,28,40")
}

test "a later report can't list a cube twice" {
  expect mistake_in([each("", "S1,a,1,,A,28,"), "S1,a,1,,A,28,40\ns1,A,1,,A,28,40"], samples_after)
    == "3: cube A of sample s1 is already on line 2"
}

test "a sample has one label in all of the reports" {
  label = each("12,,A", "1?,2027-03-01,A", "1?,,B")
  expect mistake_in(["S1,a,1?,,A,28,", "", "S1,{each("a", "b")},{label},28,40"], samples_after)
    == "2: sample S1 has another ticket, date or mix in an earlier file"
  expect mistake_in(["S0,a,1,,A,28,", "S1,a,1?,,A,28,\nS1,b,{label},28,40"], samples_after)
    == "3: sample S1 has another ticket, date or mix on an earlier line"
}

test "a later report can't change a crushed cube's strength or age, or make it due again" {
  changed = "S1,b,1,,A,28,50\ns1,A,1,,A," + each("28,50", "28,20", "7,20.5", "28,", "56,")
  expect mistake_in([each("", "S1,a,1,,A,28,"), "S1,a,1,,A,28,20.5", "", changed], samples_after)
    == "3: cube A of sample s1 gave 20.5 on day 28 in an earlier file, which a later one can't change"
}

test "an early test can't be relisted as the final one" {
  expect mistake_in(["S1,a,1,,A,7,40", "S1,a,1,,A,28,40"], samples_after)
    == "2: cube a of sample S1 gave 40 on day 7 in an earlier file, which a later one can't change"
}
