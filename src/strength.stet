// What a sample's cubes say about its concrete.
import ./mixes { Days, FinalTest, Mpa, Strength }

// A cube has no strength until it's crushed. Until then, `age` is when that's planned.
pub data Cube { age: Days, strength: Strength? }

// What a sample's crushed final cubes come to. That's their mean, unless it's `by_weakest` cube.
pub data FinalStrength { cubes: Size, value: Mpa, by_weakest: Bool }

// The first three cases have a result, since enough final cubes were crushed and no more are due.
// The next three have only a figure, which stands in for a result in groups.
pub type Outcome =
  | passed(FinalStrength)
  | failed(FinalStrength)               // The result is under the minimum.
  | failed_by_late_cube(FinalStrength)  // The result would have passed.
  | failed_while_awaited(figure: Mpa)
  | too_late_and_failed(figure: Mpa)
  | too_late(figure: Mpa)
  | awaited

pub fn Outcome.result(self) -> Mpa? {
  match self {
    :passed(crushed) | :failed(crushed) | :failed_by_late_cube(crushed) => crushed.value
    :failed_while_awaited(_) | :too_late_and_failed(_) | :too_late(_) | :awaited => none
  }
}

// What the sample stands for in a group of consecutive results.
pub fn Outcome.figure(self) -> Mpa? {
  match self {
    :passed(crushed) | :failed(crushed) | :failed_by_late_cube(crushed) => crushed.value
    :failed_while_awaited(figure) | :too_late_and_failed(figure) | :too_late(figure) => figure
    :awaited => none
  }
}

pub fn Outcome.is_failure(self) -> Bool {
  match self {
    :failed(_) | :failed_by_late_cube(_) | :failed_while_awaited(_) | :too_late_and_failed(_) =>
      true
    :passed(_) | :too_late(_) | :awaited => false
  }
}

// Whether the laboratory went past the final age without a result, whatever it then found.
pub fn Outcome.is_too_late(self) -> Bool { self is :too_late(_) | :too_late_and_failed(_) }

// Concrete gains strength with age. So a low early cube proves nothing, and nor does a high late
// one, but a low late one does. For the same reason, a sample that's too late for a result can't
// have been stronger than its lowest late cube.
pub fn outcome(cubes: [Cube], final: FinalTest) -> Outcome {
  claim result.is_failure() == is_weak(cubes, final)
  claim result.is_too_late() == is_too_late(cubes, final)
  claim if result is :passed(_) { meets_final_test(cubes, final) }
  claim (result is :passed(_)) == (is_complete(cubes, final) and not is_weak(cubes, final))
  claim (result is :too_late(_)) == (is_too_late(cubes, final) and not is_weak(cubes, final))
  claim (result is :failed(_)) == (is_complete(cubes, final) and falls_short(cubes, final))

  claim (result.result() is not none) == is_complete(cubes, final)
  claim if result.result() is some(value) { value.units == final_value(cubes, final) }
  claim if result is :passed(crushed) | :failed(crushed) {
    crushed.by_weakest == are_far_apart(crushed_on_time(cubes, final))
  }

  claim (result.figure() is not none) == has_figure(cubes, final)
  claim if result.figure() is some(value) { value.units == figure_of(cubes, final) }
  claim if result.figure() is some(value) and is_weak(cubes, final) {
    is_complete(cubes, final) or value < final.min_result
  }

  // However strong its early cubes are, a sample that has no others is still awaited.
  claim if cubes.all(cube => cube.age < final.age) { result is :awaited }

  // However strong one cube is said to be, it can't lift the result to over twice another.
  claim if result.result() is some(value) {
    every cube in crushed_on_time(cubes, final) { value.units <= 2 * cube.units }
  }

  // A final cube that's under the minimum is never made up for by one that's over twice as strong.
  claim every low in crushed_on_time(cubes, final) {
    every high in crushed_on_time(cubes, final) {
      if low < final.min_result and high.units > 2 * low.units { result.is_failure() }
    }
  }

  so_far = strength_so_far(cubes, final)
  lowest_late = late_strengths(cubes, final).min()
  is_cube_due = has_final_cube_due(cubes, final)
  if so_far is some(crushed) and crushed.cubes >= final.cubes and not is_cube_due {
    if crushed.value < final.min_result { return :failed(crushed) }
    if lowest_late is some(late) and late < final.min_result {
      return :failed_by_late_cube(crushed)
    }

    return :passed(crushed)
  }

  // With no result, it goes by its final cubes if they fail it, and otherwise by its late ones.
  is_past_waiting = lowest_late is not none and not is_cube_due
  figure: Mpa = if so_far is some(crushed) and crushed.value < final.min_result {
    crushed.value
  } else {
    lowest_late else return :awaited
  }

  if figure < final.min_result {
    if is_past_waiting { :too_late_and_failed(figure) } else { :failed_while_awaited(figure) }
  } else {
    if is_past_waiting { :too_late(figure) } else { :awaited }
  }
}

// The mean, or the weakest if another is over twice as strong, as it may be if one was mistyped.
// It's rounded down, so that rounding never turns a failure into a pass.
fn strength_so_far(cubes: [Cube], final: FinalTest) -> FinalStrength? {
  spec on_time = crushed_on_time(cubes, final)
  claim (result is none) == on_time.is_empty()
  claim if result is some(so_far) {
    so_far.cubes == on_time.size and so_far.by_weakest == are_far_apart(on_time)
  }

  claim if result is some(so_far) { so_far.value.units == final_value(cubes, final) }
  claim (result is some(so_far) and so_far.value < final.min_result) == falls_short(cubes, final)

  strengths = final_strengths(cubes, final)
  weakest = try strengths.min()
  by_weakest = strengths.any(strength => strength.units > 2 * weakest.units)
  mean = Mpa.units(strengths.sum(strength => strength.units) / strengths.size)
  FinalStrength {
    cubes: strengths.size,
    value: if by_weakest { weakest } else { mean },
    by_weakest,
  }
}

fn is_final(cube: Cube, final: FinalTest) -> Bool { final.age <= cube.age <= final.latest_age }

// The strengths of the cubes that were crushed at the final age.
fn final_strengths(cubes: [Cube], final: FinalTest) -> List<Strength> {
  cubes.filter(cube => is_final(cube, final)).filter_map(cube => cube.strength)
}

// The strengths of the cubes that were crushed after the final age.
fn late_strengths(cubes: [Cube], final: FinalTest) -> List<Strength> {
  cubes.filter(cube => cube.age > final.latest_age).filter_map(cube => cube.strength)
}

fn has_final_cube_due(cubes: [Cube], final: FinalTest) -> Bool {
  cubes.any(cube => is_final(cube, final) and cube.strength is none)
}

spec fn crushed_on_time(cubes: [Cube], final: FinalTest) -> [Strength] {
  cubes.filter(cube => final.age <= cube.age <= final.latest_age).filter_map(cube => cube.strength)
}

spec fn awaits_a_cube(cubes: [Cube], final: FinalTest) -> Bool {
  any cube in cubes {
    final.age <= cube.age <= final.latest_age and cube.strength is none
  }
}

// The sample has a result: enough cubes were crushed at the final age, and no more are due.
pub spec fn is_complete(cubes: [Cube], final: FinalTest) -> Bool {
  crushed_on_time(cubes, final).size >= final.cubes and not awaits_a_cube(cubes, final)
}

// It has no result and no final cube due, and a cube has been crushed after the final age.
pub spec fn is_too_late(cubes: [Cube], final: FinalTest) -> Bool {
  opaque
  crushed_on_time(cubes, final).size < final.cubes
    and not awaits_a_cube(cubes, final)
    and any cube in cubes { cube.age > final.latest_age and cube.strength is not none }
}

spec fn are_far_apart(strengths: [Strength]) -> Bool {
  any low in strengths {
    any high in strengths { high.units > 2 * low.units }
  }
}

// The final cubes' mean, rounded down, or the weakest if they're far apart. It's in hundredths of
// an MPa.
pub spec fn final_value(cubes: [Cube], final: FinalTest) -> Int {
  on_time = crushed_on_time(cubes, final)
  weakest = on_time.min() else return 0
  if are_far_apart(on_time) { weakest.units } else { on_time.sum(s => s.units) / on_time.size }
}

// The final cubes average under the minimum, exactly, or are far apart and one is under it.
spec fn falls_short(cubes: [Cube], final: FinalTest) -> Bool {
  on_time = crushed_on_time(cubes, final)
  on_time.sum(s => s.units) < final.min_result.units * on_time.size
    or (are_far_apart(on_time) and any s in on_time { s < final.min_result })
}

// Enough cubes were crushed at the final age, and they don't fall short.
pub spec fn meets_final_test(cubes: [Cube], final: FinalTest) -> Bool {
  crushed_on_time(cubes, final).size >= final.cubes and not falls_short(cubes, final)
}

// The final cubes fall short, or a later cube is under the minimum.
pub spec fn is_weak(cubes: [Cube], final: FinalTest) -> Bool {
  falls_short(cubes, final) or any cube in cubes {
    cube.age > final.latest_age and cube.strength is some(s) and s < final.min_result
  }
}

// The sample may stand in a group of consecutive results: it has a result, has failed without one,
// or is too late for one.
pub spec fn has_figure(cubes: [Cube], final: FinalTest) -> Bool {
  is_complete(cubes, final) or is_weak(cubes, final) or is_too_late(cubes, final)
}

// What it stands there for, in hundredths of an MPa: its result, or its final cubes' value if that
// has failed it, or else its lowest late cube.
pub spec fn figure_of(cubes: [Cube], final: FinalTest) -> Int {
  opaque

  claim if is_complete(cubes, final) { result == final_value(cubes, final) }

  if is_complete(cubes, final) or falls_short(cubes, final) { return final_value(cubes, final) }

  late = cubes.filter(cube => cube.age > final.latest_age).filter_map(cube => cube.strength)
  if late.min() is some(lowest) { lowest.units } else { 0 }
}

// Wherever an early cube is listed, and whatever its strength, it makes no difference.
pub proof fn early_cube_changes_nothing(
  before: [Cube],
  early: Cube,
  after: [Cube],
  final: FinalTest,
) {
  require early.age < final.age, before.size + after.size < 1 << 48

  claim outcome(before + [early] + after, final) == outcome(before + after, final)

  prove final_strengths(before + [early] + after, final) == final_strengths(before + after, final)
  prove late_strengths(before + [early] + after, final) == late_strengths(before + after, final)
  prove has_final_cube_due(before + [early] + after, final)
    == has_final_cube_due(before + after, final)
}
