const two_cubes = FinalTest { age: 28, latest_age: 30, cubes: 2, min_result: 30 }

fn cubes_of(tests: [(Days, Strength?)]) -> List<Cube> {
  tests.map(((age, strength)) => Cube { age, strength })
}

fn outcome_of(tests: [(Days, Strength?)]) -> Outcome { outcome(cubes_of(tests), two_cubes) }

test "the mean of the final cubes decides, and the minimum itself passes" {
  expect outcome_of([(28, 29), (30, 31)]) == :passed
  expect outcome_of([(28, 29), (30, 30.99)]) == :failed
  expect final_result(cubes_of([(28, 29), (30, 30.99)]), two_cubes) == 29.99
}

test "the weakest final cube decides if another is over twice as strong" {
  expect final_result(cubes_of([(28, 20), (28, 40)]), two_cubes) == 30
  expect final_result(cubes_of([(28, 40.01), (28, 35), (30, 20)]), two_cubes) == 20
  expect outcome_of([(28, 20), (28, 215), (28, none)]) == :failed
  expect outcome_of([(28, 30), (28, 215)]) == :passed

  // Early and late cubes aren't compared.
  expect final_result(cubes_of([(7, 10), (28, 29), (28, 31), (56, 90)]), two_cubes) == 30
}

test "an early cube neither passes nor fails a sample" {
  expect outcome_of([(7, 50), (27, 50)]) == :awaiting
  expect outcome_of([(7, 5), (7, 5)]) == :awaiting
  expect outcome_of([(27, 50), (28, 50)]) == :awaiting
  expect outcome_of([(7, 90), (28, 29), (28, 29)]) == :failed
  expect outcome_of([(7, 5), (28, 30), (28, 30)]) == :passed
}

test "a sample waits for all of its final cubes, unless those so far are weak" {
  expect outcome_of([(28, 40), (28, 40), (28, none)]) == :awaiting
  expect outcome_of([(28, 40), (28, 40), (56, none)]) == :passed
  expect outcome_of([(28, 20), (28, none)]) == :failed
  expect final_result(cubes_of([(28, 20), (28, none)]), two_cubes) is none
}

test "a late cube can fail a sample, but can't pass one" {
  expect outcome_of([(31, 30), (31, 50)]) == :missed
  expect outcome_of([(28, 40), (28, none), (56, 50)]) == :awaiting
  expect outcome_of([(28, 29), (28, 29), (56, 50)]) == :failed
  expect outcome_of([(28, 40), (28, 40), (56, 29.99)]) == :failed
}

fn figure_for(tests: [(Days, Strength?)]) -> Mpa? { figure(cubes_of(tests), two_cubes) }

test "a failure with no result stands for its final cubes if they're weak, or else a late one" {
  expect figure_for([(28, 20), (28, 25.01), (28, none)]) == 22.5
  expect figure_for([(28, 20), (28, 215), (28, none)]) == 20
  expect figure_for([(28, 29), (56, 10)]) == 29
  expect figure_for([(28, 30), (56, 25), (56, 20), (7, 5)]) == 20
  expect figure_for([(28, 40), (28, 40), (56, 10)]) == 40
}

test "a late sample stands for its lowest late cube, and an awaited one for nothing" {
  expect figure_for([(28, 30), (56, 36), (35, 37), (7, 5)]) == 36
  expect figure_for([(28, 30), (28, none), (56, 30)]) is none
  expect figure_for([(28, 30), (56, none), (7, 5)]) is none
}
