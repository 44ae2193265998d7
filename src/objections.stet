// Finds the samples that are against each run, which an acceptance has to cover.
import ./evidence { Evidence }
import ./findings { Assessment, Finding }
import ./mixes { Mix }
import ./runs { Run }
import ./strength { Cube }

// For each run, the positions of the samples against it, in the laboratory's order. A stretch of
// runs in weak groups shares one list, since it may take in a whole mix.
pub fn by_run(runs: [Run], assessment: Assessment) -> List<Frozen<List<Size>>> {
  require assessment.findings.size == runs.size
  claim result.size == runs.size
  claim every run in 0..runs.size { are_against(result[run], run, runs, assessment) }

  var against = List<Frozen<List<Size>>>()
  while against.size < runs.size {
    // The runs that are done make whole stretches, so the next run begins one.
    invariant against.size <= runs.size and is_break(runs, assessment.findings, against.size)

    // Each of them has its stretch's list.
    invariant every run in 0..against.size { are_against(against[run], run, runs, assessment) }

    start = against.size
    end = end_of_stretch(runs, assessment.findings, start)
    unsound = unsound_behind(assessment.findings[start..end], assessment.evidence, runs[start].mix)
    prove every run in start..end { are_against(unsound, run, runs, assessment) } by {
      stretch_is_shared(runs, assessment.findings, start, end, run)
    }

    against.grow_to(end, Frozen.of(unsound))
  }

  against
}

// A run that's in no weak group is a stretch by itself.
fn end_of_stretch(runs: [Run], findings: [Finding], start: Size) -> Size {
  proved require findings.size == runs.size and start < runs.size
  claim start < result <= runs.size and is_break(runs, findings, result)
  claim every run in start + 1..result { not is_break(runs, findings, run) }

  var end = start + 1
  while end < runs.size and joins_previous(runs, findings, end) { end += 1 }
  end
}

fn joins_previous(runs: [Run], findings: [Finding], run: Size) -> Bool {
  findings[run - 1].verdict is :weak(_)
    and findings[run].verdict is :weak(_)
    and runs[run - 1].mix == runs[run].mix
}

fn unsound_behind(stretch: [Finding], evidence: [Evidence], mix: Mix) -> List<Size> {
  claim every at: Size {
    result.has(at)
      == (is_unsound(evidence, at, mix) and any finding in stretch { finding.samples.has(at) })
  }

  var behind = Set<Size>()
  for done, finding in stretch {
    invariant every at: Size {
      behind.has(at) == any other in stretch[..done] { other.samples.has(at) }
    }

    behind.extend(finding.samples)
  }

  behind.keys().filter(at => not is_sound(evidence[at], mix)).sorted()
}

fn is_sound(item: Evidence, mix: Mix) -> Bool {
  claim result == has_passed_well(item, mix)

  if item.is_failing { return false }
  :passed(crushed) = item.outcome(mix) else return false
  rule = mix.consecutive else return true
  crushed.value >= rule.min_mean
}

// These are all the samples that are against the run, and no others.
pub spec fn are_against(samples: [Size], run: Int, runs: [Run], assessment: Assessment) -> Bool {
  every at: Size { samples.has(at) == is_against(at, run, runs, assessment) }
}

// The sample isn't sound, and could be from the run or from another in its stretch.
pub spec fn is_against(sample: Size, run: Int, runs: [Run], assessment: Assessment) -> Bool {
  runs.get(run) is some(own)
    and is_unsound(assessment.evidence, sample, own.mix)
    and any other in 0..assessment.findings.size {
      assessment.findings[other].samples.has(sample)
        and share_a_stretch(runs, assessment.findings, run, other)
    }
}

// They're the same run, or they and all between them are of one mix and in weak groups.
pub spec fn share_a_stretch(runs: [Run], findings: [Finding], run: Int, other: Int) -> Bool {
  run == other or every at in min(run, other)..max(run, other) + 1 {
    runs.get(at)?.mix == runs.get(run)?.mix and is_in_group(findings, at)
  }
}

spec fn is_in_group(findings: [Finding], run: Int) -> Bool {
  findings.get(run) is some(finding) and finding.verdict is :weak(_)
}

spec fn is_unsound(evidence: [Evidence], sample: Int, mix: Mix) -> Bool {
  evidence.get(sample) is some(item) and not has_passed_well(item, mix)
}

spec fn has_passed_well(item: Evidence, mix: Mix) -> Bool {
  not item.is_failing and meets_every_minimum(item.sample.cubes, mix)
}

// The cubes have passed for this mix, with a result of at least any mean that it requires.
pub spec fn meets_every_minimum(cubes: [Cube], mix: Mix) -> Bool {
  opaque

  strength.is_complete(cubes, mix.final)
    and not strength.is_weak(cubes, mix.final)
    and if mix.consecutive is some(rule) {
      strength.final_value(cubes, mix.final) >= rule.min_mean.units
    } else {
      true
    }
}

// No stretch has both this run and the one before it.
spec fn is_break(runs: [Run], findings: [Finding], run: Int) -> Bool {
  not (is_in_group(findings, run - 1)
    and is_in_group(findings, run)
    and runs.get(run - 1)?.mix == runs.get(run)?.mix)
}

proof fn stretch_is_shared(runs: [Run], findings: [Finding], start: Int, end: Int, run: Int) {
  require findings.size == runs.size, 0 <= start <= run < end <= runs.size
  require is_break(runs, findings, start), is_break(runs, findings, end)
  require every at in start + 1..end { not is_break(runs, findings, at) }
  claim runs[run].mix == runs[start].mix
  claim every other in 0..runs.size {
    share_a_stretch(runs, findings, run, other) == (start <= other < end)
  }

  stretch_has_one_mix(runs, findings, start, end)
}

proof fn stretch_has_one_mix(runs: [Run], findings: [Finding], start: Int, end: Int) {
  require 0 <= start < end <= runs.size
  require every at in start + 1..end { not is_break(runs, findings, at) }
  decreases end
  claim every at in start..end { runs[at].mix == runs[start].mix }

  if end > start + 1 { stretch_has_one_mix(runs, findings, start, end - 1) }
}
