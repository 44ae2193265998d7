import ./deliveries
import ./findings
import ./lab
import ./mixes
import ./model { Site }
import ./runs

fn part_lines(site: Site) -> List<Text> {
  known_mixes = mixes.read(model.rules)
  all_runs = runs.split(deliveries.read(site.log(), known_mixes))
  assessment = findings.assess(all_runs, lab.read(site.lab_report()), known_mixes)
  var lines = List<Text>()
  Report(all_runs, assessment).each_line(line => if line.starts_with("P") { lines.push(line) })
  lines
}

test "each part's finding matches the model's" (site: Site) {
  expect part_lines(site) == site.part_lines()
}

// Random labels mostly contradict the log, and random cubes mostly fail, which leaves few parts
// supported. Here each label is copied from a load, keeping its smudges, and no cube is weak.
test "each part's finding matches the model's on a well-run site" (drawn: Site) {
  var site = drawn
  for at, edit sample in site.samples {
    load = drawn.loads[at]
    sample.ticket = if sample.ticket is none and sample.day is none {
      none
    } else {
      model.Ticket(at)
    }

    sample.day = sample.day.map(_ => load.day)
    sample.mix = sample.mix.map(_ => load.mix)
    sample.second = none
    if sample.cube.strength is some(:low | :at_30) { sample.cube.strength = :high }
  }

  expect part_lines(site) == site.part_lines()
}
