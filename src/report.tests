import ./deliveries
import ./findings
import ./lab
import ./mixes
import ./model { Site }
import ./runs

fn part_lines(site: Site) -> List<Text> {
  part_lines_of(model.rules, site.log(), site.lab_report())
}

fn part_lines_of(rules: Str, log: Str, lab_report: Str) -> List<Text> {
  known_mixes = mixes.read(rules)
  all_runs = runs.split(deliveries.read(log, known_mixes))
  assessment = findings.assess(all_runs, lab.read(lab_report), known_mixes)
  var lines = List<Text>()
  Report(all_runs, assessment).each_line(line => if line.starts_with("P") { lines.push(line) })
  lines
}

test "each part's finding matches the model's" (site: Site) {
  expect part_lines(site) == site.part_lines()
}

// Random labels mostly contradict the log, and random cubes mostly fail, which leaves few parts
// supported. Here each label is copied from a load, keeping its smudges, and no cube is weak.
test "each part's finding matches the model's on a well-run site" (drawn: Site) {
  var site = drawn
  for at, edit sample in site.samples {
    load = drawn.loads[at]
    sample.ticket = if sample.ticket is none and sample.day is none {
      none
    } else {
      model.Ticket(at)
    }

    sample.day = sample.day.map(_ => load.day)
    sample.mix = sample.mix.map(_ => load.mix)
    sample.second = none
    if sample.cube.strength is some(:low | :at_30) { sample.cube.strength = :high }
  }

  expect part_lines(site) == site.part_lines()
}

test "a damaged file is refused or reported on, and never crashes" (
  site: Site,
  file: u8,
  position: u16,
  byte: u8,
) {
  var texts: List<Text> = [model.rules, site.log(), site.lab_report()]
  var damaged = copy texts[file % 3].bytes
  damaged[Int(position) % damaged.size] = byte
  texts[file % 3] = damaged.utf8_lossy()
  _ = part_lines_of(texts[0], texts[1], texts[2]) catch mistake {
    expect mistake.line >= 1 and not mistake.message.is_empty()
    return
  }
}
