import ./fixtures { mistake_in, rules_heading }

fn mixes_of(rows: Str) -> Map<Text, Mix> { read(rules_heading + rows) }

test "reads each mix's rules" {
  mixes = mixes_of("C30/37,4,24.5,28,30,2,33,3,38.5\n,,,,,,,,\n Blinding ,,,28,28,1,8,,\n")
  expect mixes.keys() == ["c30/37", "blinding"]
  expect mixes.get("c30/37") == Mix {
    name: Name("C30/37"),
    run_limit: RunLimit { loads: 4, volume: 24.5 },
    final: FinalTest { age: 28, latest_age: 30, cubes: 2, min_result: 33 },
    consecutive: Consecutive { size: 3, min_mean: 38.5 },
  }

  expect mixes.get("blinding")?.run_limit == RunLimit { loads: none, volume: none }
}

test "headings may differ in case and spacing" {
  expect read(rules_heading.replace("min_mean", " Min Mean") + "A,,,28,28,1,8,2,9\n").size == 1
}

test "a misspelled heading doesn't turn a rule off" {
  expect mistake_in(rules_heading.replace("run_m3", "run_m2"), read)
    == "1: there's no column called run_m3"
  expect mistake_in("", read) == "1: there's no column called mix"
}

test "refuses rules that make no sense" {
  expect mistake_in("A,,,28,28,1,8,,\na,,,28,28,1,9,,", mixes_of) == "3: mix a already has rules"
  expect mistake_in(",,,28,28,1,8,,", mixes_of) == "2: mix is blank"
  expect mistake_in("A,,,28,27,1,8,,", mixes_of) == "2: latest_age is less than final_age"
  expect mistake_in("A,,,28,28,1,8,1,9", mixes_of) == "2: consecutive has to be 2 or more"
  expect mistake_in("A,,,28,28,1,8,3,", mixes_of)
    == "2: give both consecutive and min_mean, or neither"
  expect mistake_in("A,0,,28,28,1,8,,", mixes_of) == "2: run_loads: must be 1 to 100000"
  expect mistake_in("A,,0,28,28,1,8,,", mixes_of)
    == "2: run_m3: must be more than 0 and at most 100000"
  expect mistake_in("A,,,28,28,1,,,", mixes_of)
    == "2: min_result: is empty, but must be a number with at most 2 decimal places"
  expect mistake_in("A,,,28,28,1,8.125,,", mixes_of)
    == "2: min_result: must be a number with at most 2 decimal places"
  expect mistake_in("A,,,28", mixes_of)
    == "2: a row has a different number of cells than the header"
}
