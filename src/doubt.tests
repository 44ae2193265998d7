// Changes the samples of drawn sites in ways that must never take a part out of doubt.
import random { Rng }
import ./fixtures { Files }
import ./model { Model }
import ./report { lines_of }
import ./sites { Site }

type Mishap = lost | not_crushed_yet | crushed_late

// The names of the parts that the report gives this finding.
fn parts_found(site: Site, finding: Str) -> Set<Text> {
  lines = lines_of(Files.of(site)).filter(line => not line.starts_with(" "))
  Set.of(lines.filter_map(line => line.strip_suffix(": {finding}").map(name => copy name)))
}

// Few sites have a part that's in doubt only for a weak group, so this draws until one does.
fn draw_with_weak_group(edit rng: Rng) -> Site {
  loop {
    site = sites.draw_decided(u64(rng.below(1 << 48)))
    modelled = Model(site)
    if Model { ..modelled, weak_groups: [] }.parts() != modelled.parts() { return site }
  }
}

// No site asks for more than three cubes, or allows a mean of under 30. Once no cube is left that's
// over twice the weakest, the mean applies again, so only the doubt that's due to that has to stay.
test "whatever befalls a failed sample's stronger cubes, no part comes out of doubt" (seed: u64) {
  var rng = random.new(seed)
  drawn = sites.draw(seed)
  for at in 0..drawn.samples.size {
    var site = copy drawn
    age = site.mixes[rng.below(site.mixes.size)].final_age
    strengths = List.filled_by(3, _ => rng.between(1000, 2999)).sorted()
    twice = 2 * strengths[0]
    site.samples[at].cubes =
      strengths.map(strength => sites.Cube { age, strength: min(strength, twice) })
    doubted_by_mean = parts_found(site, "in doubt")
    site.samples[at].cubes = strengths.map(strength => sites.Cube { age, strength })
    doubted = parts_found(site, "in doubt")

    for cube in reverse 1..3 {
      match Mishap.all[rng.below(3)] {
        :lost => _ = site.samples[at].cubes.remove(cube)
        :not_crushed_yet => site.samples[at].cubes[cube].strength = none
        :crushed_late => site.samples[at].cubes[cube].age = 56
      }

      still_doubted = parts_found(site, "in doubt")
      expect still_doubted.has_all(doubted_by_mean)
      if strengths[cube - 1] > twice { expect still_doubted.has_all(doubted) }
    }
  }
}

test "no part comes out of doubt if a truck with a result gets another that's no lower" (
  seed: u64,
) {
  var rng = random.new(seed)
  drawn = draw_with_weak_group(edit rng)
  doubted = parts_found(drawn, "in doubt")
  modelled = Model(drawn)
  for at, paired in modelled.samples {
    [load] = paired.candidates else continue
    mix = modelled.mix_of(load)
    result = paired.result(mix) else continue
    if paired.is_contradicted { continue }

    for gain in [0, 1, 2000] {
      cube = sites.Cube { age: mix.final_age, strength: result + gain }
      var extra = sites.Sample { ..paired.sample, name: "X", cubes: List.filled(mix.cubes, cube) }
      if rng.chance(0.3) { extra.ticket = "" }
      if rng.chance(0.3) { extra.mix = "" }

      var site = copy drawn
      site.samples.insert(rng.between(if gain == 0 { at + 1 } else { 0 }, site.samples.size), extra)
      expect parts_found(site, "in doubt").has_all(doubted)
    }
  }
}

// A late sample has no result, so it can't make another spare. That's why this leaves out one
// that's certainly from a load which another sample could be from.
test "no part comes out of doubt if a sample is crushed late, and is no stronger" (seed: u64) {
  var rng = random.new(seed)
  drawn = Site { ..draw_with_weak_group(edit rng), decisions: none }
  doubted = parts_found(drawn, "in doubt")
  samples = Model(drawn).samples
  for at, paired in samples {
    if paired.candidates is [load]
        and not paired.is_contradicted
        and samples.count(other => other.candidates.has(load)) > 1 {
      continue
    }

    var site = copy drawn
    for edit cube in site.samples[at].cubes { cube.age = 56 }
    expect parts_found(site, "in doubt").has_all(doubted)
  }
}

test "no part comes out of doubt if a late sample is added, however strong" (seed: u64) {
  var rng = random.new(seed)
  drawn = draw_with_weak_group(edit rng)
  doubted = parts_found(drawn, "in doubt")
  for load in drawn.loads {
    cube = sites.Cube { age: 56, strength: rng.between(2500, 9000) }
    extra = sites.Sample { name: "X", ticket: load.ticket, date: load.date, mix: "", cubes: [cube] }

    var site = copy drawn
    site.samples.insert(rng.between(0, site.samples.size), extra)
    expect parts_found(site, "in doubt").has_all(doubted)
  }
}
