// What no decision may do, whatever the rule for closing a load is.
part of closing

// A load is only closed by its removal, or by one acceptance that covers all of its trouble.
pub proof fn nothing_is_waved_through(
  decisions: List<Decision>,
  runs: [Run],
  samples: [Sample],
  known_mixes: Map<Text, Mix>,
  portion: Portion,
) {
  require are_in_order(runs), portion.run < runs.size
  claim if findings.assess(runs, samples, known_mixes) returns assessment
      and Closing(decisions, runs, assessment) returns closing
      and closing.closed.has(portion) {
    any decision in decisions {
      decision.portions.has(portion)
        and (decision.action is :removed
          or covers_all_trouble(decision, portion.run, runs, samples, known_mixes))
    }
  }

  if findings.assess(runs, samples, known_mixes) returns assessment {
    enough_covers_all_trouble(portion.run, runs, samples, known_mixes, assessment)
  }
}

proof fn enough_covers_all_trouble(
  run: Int,
  runs: [Run],
  samples: [Sample],
  known_mixes: Map<Text, Mix>,
  assessment: Assessment,
) {
  require 0 <= run < runs.size, is_faithful(assessment, runs, samples, known_mixes)
  claim every decision: Decision {
    if decision.action is :accepted and is_enough(decision, run, runs, assessment) {
      covers_all_trouble(decision, run, runs, samples, known_mixes)
    }
  } by {
    trouble_is_against(run, runs, samples, known_mixes, assessment)
  }
}

spec fn covers_all_trouble(
  decision: Decision,
  run: Int,
  runs: [Run],
  samples: [Sample],
  known_mixes: Map<Text, Mix>,
) -> Bool {
  require 0 <= run < runs.size

  every at: Size {
    if is_trouble(at, run, runs, samples, known_mixes) {
      is_covered(decision, at, samples, runs[run].mix)
    }
  }
}

// The sample failed and could be from the run. Or it isn't sound, and some reading of the labels
// puts it in a weak group that reaches the run, whether or not the report names that group.
spec fn is_trouble(
  at: Size,
  run: Int,
  runs: [Run],
  samples: [Sample],
  known_mixes: Map<Text, Mix>,
) -> Bool {
  opaque

  require 0 <= run < runs.size

  sample = samples.get(at) else return false
  has_failed = is_failure(sample, runs, known_mixes)
  is_sound = not has_failed and objections.meets_every_minimum(sample.cubes, runs[run].mix)
  (has_failed and could_be_from(sample, runs, known_mixes, run))
    or (not is_sound and any group: Group {
      consecutive.is_weak_group(group, runs, samples, known_mixes)
        and group.first.run <= run <= group.last.run
        and group.samples.has(at)
    })
}

// These are the claims of `findings.assess` that the objections rest on.
spec fn is_faithful(
  assessment: Assessment,
  runs: [Run],
  samples: [Sample],
  known_mixes: Map<Text, Mix>,
) -> Bool {
  assessment.findings.size == runs.size
    and consecutive.samples_of(assessment.evidence) == samples
    and (every item in assessment.evidence {
      item.is_failing == is_failure(item.sample, runs, known_mixes)
    })
    and every run in 0..runs.size {
      finding = assessment.findings[run]
      consecutive.is_right(finding.verdict, runs, samples, known_mixes, run)
        and every at in 0..samples.size {
          finding.samples.has(at) == could_be_from(samples[at], runs, known_mixes, run)
        }
    }
}

proof fn trouble_is_against(
  run: Int,
  runs: [Run],
  samples: [Sample],
  known_mixes: Map<Text, Mix>,
  assessment: Assessment,
) {
  require 0 <= run < runs.size, is_faithful(assessment, runs, samples, known_mixes)
  claim every at: Size {
    if is_trouble(at, run, runs, samples, known_mixes) { is_against(at, run, runs, assessment) }
  }

  prove every group: Group {
    if consecutive.is_weak_group(group, runs, samples, known_mixes)
        and group.first.run <= run <= group.last.run {
      every at in group.samples {
        any other in 0..runs.size {
          assessment.findings[other].samples.has(at)
            and objections.share_a_stretch(runs, assessment.findings, run, other)
        }
      }
    }
  } by {
    group_is_in_one_stretch(group, run, runs, samples, known_mixes, assessment)
  }
}

proof fn group_is_in_one_stretch(
  group: Group,
  run: Int,
  runs: [Run],
  samples: [Sample],
  known_mixes: Map<Text, Mix>,
  assessment: Assessment,
) {
  require is_faithful(assessment, runs, samples, known_mixes)
  require consecutive.is_weak_group(group, runs, samples, known_mixes)
  require group.first.run <= run <= group.last.run
  claim every at in group.samples {
    any other in 0..runs.size {
      assessment.findings[other].samples.has(at)
        and objections.share_a_stretch(runs, assessment.findings, run, other)
    }
  }

  unfold consecutive.is_weak_group(group, runs, samples, known_mixes)
  prove every other in group.first.run..group.last.run + 1 {
    assessment.findings[other].verdict is :weak(_)
  }

  prove every at in group.samples {
    any other in group.first.run..group.last.run + 1 {
      could_be_from(samples[at], runs, known_mixes, other)
    }
  } by {
    evidence.a_run_is_its_loads(samples[at], runs, known_mixes)
  }
}

// Wherever it's listed, one more decision leaves alone each load and part that it doesn't name, and
// makes no part supported.
pub proof fn a_decision_keeps_to_its_loads(
  before: List<Decision>,
  extra: Decision,
  after: List<Decision>,
  runs: [Run],
  assessment: Assessment,
  key: Text,
) {
  require assessment.findings.size == runs.size, before.size + after.size < 1 << 48

  claim if Closing(before + [extra] + after, runs, assessment) returns with_it
      and Closing(before + after, runs, assessment) returns without
      and parts.gather(runs, assessment.findings, with_it.closed) returns now
      and parts.gather(runs, assessment.findings, without.closed) returns was {
    (every portion: Portion {
      extra.portions.has(portion) or with_it.closed.has(portion) == without.closed.has(portion)
    })
      and (now.get(key)?.status == was.get(key)?.status
        or any portion in extra.portions { portion.part == key })
      and (now.get(key)?.status != :supported or was.get(key)?.status == :supported)
  }

  if Closing(before + [extra] + after, runs, assessment) returns with_it
      and Closing(before + after, runs, assessment) returns without {
    parts.more_closed_changes_little(runs, assessment.findings, without.closed, with_it.closed, key)
  }
}
