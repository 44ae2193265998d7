// Finds the samples that are against each run, which an acceptance has to cover.
import ./evidence { Evidence }
import ./findings { Assessment, Finding }
import ./mixes { Mix }
import ./runs { Run }
import ./strength

// For each run, the positions of the samples against it, in the laboratory's order. A stretch of
// runs in weak groups shares one list, since it may take in a whole mix.
pub fn by_run(runs: [Run], assessment: Assessment) -> List<Frozen<List<Size>>> {
  require assessment.findings.size == runs.size

  var against = List<Frozen<List<Size>>>()
  while against.size < runs.size {
    start = against.size
    end = end_of_stretch(runs, assessment.findings, start)
    unsound = unsound_behind(assessment.findings[start..end], assessment.evidence, runs[start].mix)
    against.grow_to(end, Frozen.of(unsound))
  }

  against
}

// A run that's in no weak group is a stretch by itself.
fn end_of_stretch(runs: [Run], findings: [Finding], start: Size) -> Size {
  var end = start + 1
  while end < runs.size and joins_previous(runs, findings, end) { end += 1 }
  end
}

fn joins_previous(runs: [Run], findings: [Finding], run: Size) -> Bool {
  findings[run - 1].sequence is :weak(_)
    and findings[run].sequence is :weak(_)
    and runs[run - 1].mix == runs[run].mix
}

fn unsound_behind(stretch: [Finding], evidence: [Evidence], mix: Mix) -> List<Size> {
  var behind = Set<Size>()
  for finding in stretch { behind.extend(finding.samples) }
  behind.keys().filter(at => not is_sound(evidence[at], mix)).sorted()
}

fn is_sound(item: Evidence, mix: Mix) -> Bool {
  if item.outcome(mix) is not :passed { return false }
  rule = mix.consecutive else return true
  strength.final_result(item.sample.cubes, mix.final) is some(result) and result >= rule.min_mean
}
