import random { Rng }
import ./fixtures { Files }
import ./model { Model }
import ./sites { Site }

fn lines_of(files: Files) -> List<Text> {
  site = files.assess()
  closing = site.decisions.map(rows => Closing(rows, site.runs, site.assessment))
  var lines = List<Text>()
  Report(site.runs, site.assessment, closing).each_line(line => lines.push(line))
  lines
}

test "each part's finding matches the model's" (seed: u64) {
  for step in 0..10 {
    site = sites.draw(seed *% 10 +% u64(step))
    headings = lines_of(Files.of(site))[1..]
      .filter(line => line.contains(": ") and not line.starts_with(" "))
    expect headings
      == Model(site).parts().map(part => "{part.name}: {model.worst_first[part.status]}")
  }
}

// The names of the parts that the report gives this finding.
fn parts_found(site: Site, finding: Str) -> Set<Text> {
  lines = lines_of(Files.of(site)).filter(line => not line.starts_with(" "))
  Set.of(lines.filter_map(line => line.strip_suffix(": {finding}").map(name => copy name)))
}

type Mishap = lost | not_crushed_yet | crushed_late

// No site asks for more than three cubes, or allows a mean of under 30. Once no cube is left that's
// over twice the weakest, the mean applies again, so only the doubt that's due to that has to stay.
test "whatever befalls a failed sample's stronger cubes, no part comes out of doubt" (seed: u64) {
  var rng = random.new(seed)
  drawn = sites.draw(seed)
  for at in 0..drawn.samples.size {
    var site = copy drawn
    age = site.mixes[rng.below(site.mixes.size)].final_age
    strengths = List.filled_by(3, _ => rng.between(1000, 2999)).sorted()
    twice = 2 * strengths[0]
    site.samples[at].cubes =
      strengths.map(strength => sites.Cube { age, strength: min(strength, twice) })
    doubted_by_mean = parts_found(site, "in doubt")
    site.samples[at].cubes = strengths.map(strength => sites.Cube { age, strength })
    doubted = parts_found(site, "in doubt")

    for cube in reverse 1..3 {
      match Mishap.all[rng.below(3)] {
        :lost => _ = site.samples[at].cubes.remove(cube)
        :not_crushed_yet => site.samples[at].cubes[cube].strength = none
        :crushed_late => site.samples[at].cubes[cube].age = 56
      }

      still_doubted = parts_found(site, "in doubt")
      expect still_doubted.has_all(doubted_by_mean)
      if strengths[cube - 1] > twice { expect still_doubted.has_all(doubted) }
    }
  }
}

// Few sites have a part that's in doubt only for a weak group, so this draws until one does.
fn draw_with_weak_group(edit rng: Rng) -> Site {
  loop {
    site = sites.draw_decided(u64(rng.below(1 << 48)))
    modelled = Model(site)
    if Model { ..modelled, weak_groups: [] }.parts() != modelled.parts() { return site }
  }
}

test "no part comes out of doubt if a truck with a result gets another that's no lower" (
  seed: u64,
) {
  var rng = random.new(seed)
  drawn = draw_with_weak_group(edit rng)
  doubted = parts_found(drawn, "in doubt")
  modelled = Model(drawn)
  for at, paired in modelled.samples {
    [load] = paired.candidates else continue
    mix = modelled.mix_of(load)
    result = paired.result(mix) else continue
    if paired.is_contradicted { continue }

    for gain in [0, 1, 2000] {
      cube = sites.Cube { age: mix.final_age, strength: result + gain }
      var extra = sites.Sample { ..paired.sample, name: "X", cubes: List.filled(mix.cubes, cube) }
      if rng.chance(0.3) { extra.ticket = "" }
      if rng.chance(0.3) { extra.mix = "" }

      var site = copy drawn
      site.samples.insert(rng.between(if gain == 0 { at + 1 } else { 0 }, site.samples.size), extra)
      expect parts_found(site, "in doubt").has_all(doubted)
    }
  }
}

// A late sample has no result, so it can't make another spare. That's why this leaves out one
// that's certainly from a load which another sample could be from.
test "no part comes out of doubt if a sample is crushed late, and is no stronger" (seed: u64) {
  var rng = random.new(seed)
  drawn = Site { ..draw_with_weak_group(edit rng), decisions: none }
  doubted = parts_found(drawn, "in doubt")
  samples = Model(drawn).samples
  for at, paired in samples {
    if paired.candidates is [load]
        and not paired.is_contradicted
        and samples.count(other => other.candidates.has(load)) > 1 {
      continue
    }

    var site = copy drawn
    for edit cube in site.samples[at].cubes { cube.age = 56 }
    expect parts_found(site, "in doubt").has_all(doubted)
  }
}

test "nor does any if a late sample is added, however strong" (seed: u64) {
  var rng = random.new(seed)
  drawn = draw_with_weak_group(edit rng)
  doubted = parts_found(drawn, "in doubt")
  for load in drawn.loads {
    cube = sites.Cube { age: 56, strength: rng.between(2500, 9000) }
    extra = sites.Sample { name: "X", ticket: load.ticket, date: load.date, mix: "", cubes: [cube] }

    var site = copy drawn
    site.samples.insert(rng.between(0, site.samples.size), extra)
    expect parts_found(site, "in doubt").has_all(doubted)
  }
}

// Soft hyphen, joiners, zero-width spaces, direction marks, a variation selector and a tag.
const invisibles: List<Char> = [
  '\u{ad}', '\u{34f}', '\u{61c}', '\u{200b}', '\u{200c}', '\u{200d}', '\u{200e}', '\u{200f}',
  '\u{202a}', '\u{202c}', '\u{2060}', '\u{2066}', '\u{fe0f}', '\u{feff}', '\u{e0041}',
]

// Scatters them through a file's headings, and through the cells under those in `columns`.
fn with_invisibles(edit rng: Rng, file: Str, columns: [Str]) -> Text {
  rows = file.lines().map(line => line.split(',').list())
  var text = ""
  for number, row in rows {
    for at, typed in row {
      var cell = typed.char_list()
      while (number == 0 or columns.has(rows[0][at])) and rng.chance(0.4) {
        cell.insert(rng.between(0, cell.size), invisibles[rng.below(invisibles.size)])
      }

      for char in cell { text.push_char(char) }
      text.push(if at + 1 < row.size { ',' } else { '\n' })
    }
  }

  text
}

test "files that look the same give the same report" (seed: u64) {
  site = sites.draw(seed)
  var rng = random.new(seed)
  rules = with_invisibles(edit rng, site.rules(), ["mix"])
  log = with_invisibles(edit rng, site.log(), ["ticket", "mix", "parts"])
  cubes = with_invisibles(edit rng, site.lab_report(), ["sample", "cube", "ticket", "date", "mix"])
  expect lines_of(Files { rules, log, lab_reports: [cubes], decisions: none })
    == lines_of(Files.of(site))
}

test "a damaged file is refused or reported on, and never crashes" (
  seed: u64,
  file: u8,
  position: u16,
  byte: u8,
) {
  site = sites.draw(seed)
  var texts: List<Text> = [site.rules(), site.log(), site.lab_report()]
  var damaged = copy texts[file % 3].bytes
  damaged[Int(position) % damaged.size] = byte
  texts[file % 3] = damaged.utf8_lossy()
  files = Files { rules: texts[0], log: texts[1], lab_reports: [texts[2]], decisions: none }
  _ = lines_of(files) catch mistake {
    expect mistake.line >= 1 and not mistake.message.is_empty()
    return
  }
}

test "so is a damaged file of decisions" (seed: u64, position: u16, byte: u8) {
  site = sites.draw_decided(seed)
  var damaged = sites.decisions_file(site.decisions else panic("it's decided")).into_bytes()
  damaged[Int(position) % damaged.size] = byte
  _ = lines_of(Files { ..Files.of(site), decisions: damaged.utf8_lossy() }) catch mistake {
    expect mistake.line >= 1 and not mistake.message.is_empty()
    return
  }
}
