import ./fixtures { samples_of }

fn mistake_in(rows: Str) -> Text {
  _ = samples_of(rows) catch e { return "{e.line}: {e.message}" }
  "no mistake"
}

test "gathers each sample's cubes, wherever they're listed" {
  samples = samples_of("""
    S1,a,T1?,2027-03-01,A,7,21.5
    S2,a,,,,28,40
    s1,b,t1?,2027-03-01,a,28,
    """)
  expect samples.map(sample => sample.name.text) == ["S1", "S2"]
  expect samples[0].cubes == [Cube { age: 7, strength: 21.5 }, Cube { age: 28, strength: none }]
  expect samples[0].label.ticket.text == "T1?" and samples[1].label.ticket.text == "*"
}

test "a cube that's reported twice isn't counted twice" {
  expect mistake_in("S1,a,1,,A,28,40\ns1,A,1,,A,28,40")
    == "3: cube A of sample s1 is already on line 2"
}

test "a sample has one label" {
  expect mistake_in("S1,a,1,,A,28,40\nS1,b," + each("2,,A", "1,2027-03-01,A", "1,,B") + ",28,40")
    == "3: sample S1 has another ticket, date or mix on an earlier line"
}

test "refuses a row that can't be understood" {
  expect mistake_in(",a,1,,A,28,40") == "2: sample is blank"
  expect mistake_in("S1,,1,,A,28,40") == "2: cube is blank"
  expect mistake_in("S1,a,1,,A,-1,40") == "2: age: must be 0 to 100000"
  expect mistake_in("S1,a,1,,A,28,3?")
    == "2: strength: must be a number with at most 2 decimal places"
  expect mistake_in("S1,a,1,1/3/27,A,28,40")
    == "2: date: must be a date such as 2027-03-01, or 2027-03-0? if it's smudged"
}
