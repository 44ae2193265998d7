// What a sample's cubes say about its concrete.
import ./mixes { Days, FinalTest, Mpa, Strength }

// A cube has no strength until it's crushed. Until then, `age` is when that's planned.
pub data Cube { age: Days, strength: Strength? }

// A sample is `missed` if it's too late for a final result, and its cubes don't fail it.
pub type Outcome = passed | failed | awaiting | missed

fn is_final(cube: Cube, final: FinalTest) -> Bool { final.age <= cube.age <= final.latest_age }

// The strengths of the cubes that were crushed at the final age.
fn final_strengths(cubes: [Cube], final: FinalTest) -> List<Strength> {
  cubes.filter(cube => is_final(cube, final)).filter_map(cube => cube.strength)
}

// The strengths of the cubes that were crushed after the final age.
pub fn late_strengths(cubes: [Cube], final: FinalTest) -> List<Strength> {
  cubes.filter(cube => cube.age > final.latest_age).filter_map(cube => cube.strength)
}

fn has_final_cube_due(cubes: [Cube], final: FinalTest) -> Bool {
  cubes.any(cube => is_final(cube, final) and cube.strength is none)
}

// Whether the strongest final cube is over twice the weakest, as it may be if one was mistyped.
pub fn is_lopsided(cubes: [Cube], final: FinalTest) -> Bool {
  claim result == are_far_apart(crushed_on_time(cubes, final))

  strengths = final_strengths(cubes, final)
  weakest = strengths.min() else return false
  strengths.any(strength => strength.units > 2 * weakest.units)
}

// The mean of the final cubes that have been crushed, or the weakest if they're lopsided. It's
// rounded down, so that rounding never turns a failure into a pass.
fn strength_so_far(cubes: [Cube], final: FinalTest) -> Mpa? {
  claim (result is none) == crushed_on_time(cubes, final).is_empty()
  claim if result is some(value) { value.units == final_value(cubes, final) }
  claim (result is some(value) and value < final.min_result) == falls_short(cubes, final)

  strengths = final_strengths(cubes, final)
  weakest = try strengths.min()
  if is_lopsided(cubes, final) { return weakest }
  Mpa.units(strengths.sum(strength => strength.units) / strengths.size)
}

// The strength of the final cubes, once there are enough of them and no more are due.
pub fn final_result(cubes: [Cube], final: FinalTest) -> Mpa? {
  claim (result is not none) == is_complete(cubes, final)
  claim if result is some(value) { value.units == final_value(cubes, final) }

  // However strong one cube is said to be, it can't lift the result to over twice another.
  claim if result is some(value) {
    every cube in crushed_on_time(cubes, final) { value.units <= 2 * cube.units }
  }

  crushed = final_strengths(cubes, final).size
  if crushed < final.cubes or has_final_cube_due(cubes, final) { return none }
  strength_so_far(cubes, final)
}

// What the sample stands for in a group of consecutive results. That's its result or, if it has
// failed without one, the strength that failed it. If it's just too late for one, it can't have
// been stronger than its lowest late cube.
pub fn figure(cubes: [Cube], final: FinalTest) -> Mpa? {
  claim (result is not none) == has_figure(cubes, final)
  claim if result is some(value) { value.units == figure_of(cubes, final) }
  claim if result is some(value) and is_weak(cubes, final) {
    is_complete(cubes, final) or value < final.min_result
  }

  if final_result(cubes, final) is some(whole) { return whole }
  if strength_so_far(cubes, final) is some(so_far) and so_far < final.min_result { return so_far }

  lowest = try late_strengths(cubes, final).min()
  if lowest < final.min_result or is_missed(cubes, final) { lowest } else { none }
}

// Whether the laboratory went past the final age without a final result, whatever it then found.
pub fn is_missed(cubes: [Cube], final: FinalTest) -> Bool {
  claim result == is_too_late(cubes, final)

  final_result(cubes, final) is none
    and not has_final_cube_due(cubes, final)
    and not late_strengths(cubes, final).is_empty()
}

// Concrete gains strength with age. So a low early cube proves nothing, and nor does a high late
// one, but a low late one does.
pub fn outcome(cubes: [Cube], final: FinalTest) -> Outcome {
  claim (result is :failed) == is_weak(cubes, final)
  claim if result is :passed { meets_final_test(cubes, final) }
  claim (result is :passed) == (is_complete(cubes, final) and not is_weak(cubes, final))
  claim (result is :missed) == (is_too_late(cubes, final) and not is_weak(cubes, final))

  // However strong its early cubes are, a sample that has no others is still awaited.
  claim if cubes.all(cube => cube.age < final.age) { result is :awaiting }

  // A final cube that's under the minimum is never made up for by one that's over twice as strong.
  claim every low in crushed_on_time(cubes, final) {
    every high in crushed_on_time(cubes, final) {
      if low < final.min_result and high.units > 2 * low.units { result is :failed }
    }
  }

  late = late_strengths(cubes, final)
  if strength_so_far(cubes, final) is some(so_far) and so_far < final.min_result {
    :failed
  } else if late.any(strength => strength < final.min_result) {
    :failed
  } else if final_result(cubes, final) is not none {
    :passed
  } else if is_missed(cubes, final) {
    :missed
  } else {
    :awaiting
  }
}

spec fn crushed_on_time(cubes: [Cube], final: FinalTest) -> [Strength] {
  cubes.filter(cube => final.age <= cube.age <= final.latest_age).filter_map(cube => cube.strength)
}

spec fn awaits_a_cube(cubes: [Cube], final: FinalTest) -> Bool {
  any cube in cubes {
    final.age <= cube.age <= final.latest_age and cube.strength is none
  }
}

// The sample has a result: enough cubes were crushed at the final age, and no more are due.
pub spec fn is_complete(cubes: [Cube], final: FinalTest) -> Bool {
  crushed_on_time(cubes, final).size >= final.cubes and not awaits_a_cube(cubes, final)
}

// It has no result and no final cube due, and a cube has been crushed after the final age.
pub spec fn is_too_late(cubes: [Cube], final: FinalTest) -> Bool {
  opaque
  crushed_on_time(cubes, final).size < final.cubes
    and not awaits_a_cube(cubes, final)
    and any cube in cubes { cube.age > final.latest_age and cube.strength is not none }
}

spec fn are_far_apart(strengths: [Strength]) -> Bool {
  any low in strengths {
    any high in strengths { high.units > 2 * low.units }
  }
}

// The final cubes' mean, rounded down, or the weakest if they're far apart. It's in hundredths of
// an MPa.
pub spec fn final_value(cubes: [Cube], final: FinalTest) -> Int {
  on_time = crushed_on_time(cubes, final)
  weakest = on_time.min() else return 0
  if are_far_apart(on_time) { weakest.units } else { on_time.sum(s => s.units) / on_time.size }
}

// The final cubes average under the minimum, exactly, or are far apart and one is under it.
spec fn falls_short(cubes: [Cube], final: FinalTest) -> Bool {
  on_time = crushed_on_time(cubes, final)
  on_time.sum(s => s.units) < final.min_result.units * on_time.size
    or (are_far_apart(on_time) and any s in on_time { s < final.min_result })
}

// Enough cubes were crushed at the final age, and they don't fall short.
pub spec fn meets_final_test(cubes: [Cube], final: FinalTest) -> Bool {
  crushed_on_time(cubes, final).size >= final.cubes and not falls_short(cubes, final)
}

// The final cubes fall short, or a later cube is under the minimum.
pub spec fn is_weak(cubes: [Cube], final: FinalTest) -> Bool {
  falls_short(cubes, final) or any cube in cubes {
    cube.age > final.latest_age and cube.strength is some(s) and s < final.min_result
  }
}

// The sample may stand in a group of consecutive results: it has a result, has failed without one,
// or is too late for one.
pub spec fn has_figure(cubes: [Cube], final: FinalTest) -> Bool {
  is_complete(cubes, final) or is_weak(cubes, final) or is_too_late(cubes, final)
}

// What it stands there for, in hundredths of an MPa: its result, or its final cubes' value if that
// has failed it, or else its lowest late cube.
pub spec fn figure_of(cubes: [Cube], final: FinalTest) -> Int {
  opaque

  claim if is_complete(cubes, final) { result == final_value(cubes, final) }

  if is_complete(cubes, final) or falls_short(cubes, final) { return final_value(cubes, final) }

  late = cubes.filter(cube => cube.age > final.latest_age).filter_map(cube => cube.strength)
  if late.min() is some(lowest) { lowest.units } else { 0 }
}

// Wherever an early cube is listed, and whatever its strength, it makes no difference.
pub proof fn early_cube_changes_nothing(
  before: [Cube],
  early: Cube,
  after: [Cube],
  final: FinalTest,
) {
  require early.age < final.age, before.size + after.size < 1 << 48

  claim outcome(before + [early] + after, final) == outcome(before + after, final)
  claim final_result(before + [early] + after, final) == final_result(before + after, final)

  prove final_strengths(before + [early] + after, final) == final_strengths(before + after, final)
  prove late_strengths(before + [early] + after, final) == late_strengths(before + after, final)
  prove has_final_cube_due(before + [early] + after, final)
    == has_final_cube_due(before + after, final)
}
