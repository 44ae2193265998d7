import ./deliveries
import ./findings
import ./lab
import ./mixes
import ./model { Model }
import ./runs
import ./sites

fn lines_of(rules: Str, log: Str, lab_report: Str) -> List<Text> {
  known_mixes = mixes.read(rules)
  all_runs = runs.split(deliveries.read(log, known_mixes))
  assessment = findings.assess(all_runs, lab.read(lab_report), known_mixes)
  var lines = List<Text>()
  Report(all_runs, assessment).each_line(line => lines.push(line))
  lines
}

test "each part's finding matches the model's" (seed: u64) {
  for step in 0..10 {
    site = sites.draw(seed *% 10 +% u64(step))
    headings = lines_of(site.rules(), site.log(), site.lab_report())[1..]
      .filter(line => line.contains(": ") and not line.starts_with(" "))
    expect headings
      == Model(site).parts().map(part => "{part.name}: {model.worst_first[part.status]}")
  }
}

test "a damaged file is refused or reported on, and never crashes" (
  seed: u64,
  file: u8,
  position: u16,
  byte: u8,
) {
  site = sites.draw(seed)
  var texts: List<Text> = [site.rules(), site.log(), site.lab_report()]
  var damaged = copy texts[file % 3].bytes
  damaged[Int(position) % damaged.size] = byte
  texts[file % 3] = damaged.utf8_lossy()
  _ = lines_of(texts[0], texts[1], texts[2]) catch mistake {
    expect mistake.line >= 1 and not mistake.message.is_empty()
    return
  }
}
