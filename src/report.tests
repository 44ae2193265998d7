import ./fixtures { Files }
import ./model { Model }
import ./sites

// The report on these files, without running the command.
pub fn lines_of(files: Files) -> List<Text> {
  site = files.assess()
  closing = site.decisions.map(rows => Closing(rows, site.runs, site.assessment))
  var lines = List<Text>()
  Report(site.runs, site.assessment, closing).each_line(line => lines.push(line))
  lines
}

test "each part's finding matches the model's" (seed: u64) {
  for step in 0..10 {
    site = sites.draw(seed *% 10 +% u64(step))
    headings = lines_of(Files.of(site))[1..]
      .filter(line => line.contains(": ") and not line.starts_with(" "))
    expect headings
      == Model(site).parts().map(part => "{part.name}: {model.worst_first[part.status]}")
  }
}
