const two_cubes = FinalTest { age: 28, latest_age: 30, cubes: 2, min_result: 30 }

fn outcome_of(tests: [(Days, Strength?)]) -> Outcome {
  outcome(tests.map(((age, strength)) => Cube { age, strength }), two_cubes)
}

test "the mean of the final cubes decides, and the minimum itself passes" {
  expect outcome_of([(28, 29), (30, 31)]) is :passed(_)
  expect outcome_of([(28, 29), (30, 30.99)]) is :failed(_)
  expect outcome_of([(28, 29), (30, 30.99)]).result() == 29.99
}

test "the weakest final cube decides if another is over twice as strong" {
  expect outcome_of([(28, 20), (28, 40)]).result() == 30
  expect outcome_of([(28, 40.01), (28, 35), (30, 20)]).result() == 20
  expect outcome_of([(28, 20), (28, 215), (28, none)]) is :failed_while_awaited(_)
  expect outcome_of([(28, 30), (28, 215)]) is :passed(_)

  // Early and late cubes aren't compared.
  expect outcome_of([(7, 10), (28, 29), (28, 31), (56, 90)]).result() == 30
}

test "an early cube neither passes nor fails a sample" {
  expect outcome_of([(7, 50), (27, 50)]) is :awaited
  expect outcome_of([(7, 5), (7, 5)]) is :awaited
  expect outcome_of([(27, 50), (28, 50)]) is :awaited
  expect outcome_of([(7, 90), (28, 29), (28, 29)]) is :failed(_)
  expect outcome_of([(7, 5), (28, 30), (28, 30)]) is :passed(_)
}

test "a sample waits for all of its final cubes, unless those so far are weak" {
  expect outcome_of([(28, 40), (28, 40), (28, none)]) is :awaited
  expect outcome_of([(28, 40), (28, 40), (56, none)]) is :passed(_)
  expect outcome_of([(28, 20), (28, none)]) is :failed_while_awaited(_)
  expect outcome_of([(28, 20), (28, none)]).result() is none
}

test "a late cube can fail a sample, but can't pass one" {
  expect outcome_of([(31, 30), (31, 50)]) is :too_late(_)
  expect outcome_of([(31, 29.99), (31, 50)]) is :too_late_and_failed(_)
  expect outcome_of([(28, 40), (28, none), (56, 50)]) is :awaited
  expect outcome_of([(28, 29), (28, 29), (56, 50)]) is :failed(_)
  expect outcome_of([(28, 40), (28, 40), (56, 29.99)]) is :failed_by_late_cube(_)
}

test "a failure with no result stands for its final cubes if they're weak, or else a late one" {
  expect outcome_of([(28, 20), (28, 25.01), (28, none)]).figure() == 22.5
  expect outcome_of([(28, 20), (28, 215), (28, none)]).figure() == 20
  expect outcome_of([(28, 29), (56, 10)]).figure() == 29
  expect outcome_of([(28, 30), (56, 25), (56, 20), (7, 5)]).figure() == 20
  expect outcome_of([(28, 40), (28, 40), (56, 10)]).figure() == 40
}

test "a late sample stands for its lowest late cube, and an awaited one for nothing" {
  expect outcome_of([(28, 30), (56, 36), (35, 37), (7, 5)]).figure() == 36
  expect outcome_of([(28, 30), (28, none), (56, 30)]).figure() is none
  expect outcome_of([(28, 30), (56, none), (7, 5)]).figure() is none
}
