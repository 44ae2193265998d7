// Decides what the samples show about each run.
part proofs/findings

import ./consecutive { Verdict, has_too_few_results, is_in_weak_group }
import ./evidence {
  Evidence, could_be_from, could_be_weak, is_failure, is_only_from, is_weak_for_all,
}
import ./lab { Sample }
import ./mixes { Mix }
import ./pairing { is_rising }
import ./runs { Run, are_enough, are_in_order }
import ./spares
import ./strength

// From the worst to the best. A run is never `closed`, but its loads in a part may be.
pub table Status | words: Str {
  in_doubt       | "in doubt"
  undersampled   | "undersampled"
  awaiting       | "awaiting results"
  closed         | "closed"
  supported      | "supported"
}

// `samples` has the positions in `Assessment.evidence` of those that could be from the run.
// `counted` of them count for it. A run that's in doubt may have too few of those as well, which
// `is_sampled` still tells. `verdict` is what the mix's rule for consecutive results says of it.
pub data Finding {
  status: Status,
  samples: List<Size>,
  counted: Size,
  is_sampled: Bool,
  verdict: Verdict,
}

// There's a finding for each run, in the same order, and evidence for each sample.
pub data Assessment { evidence: List<Evidence>, findings: List<Finding> }

pub fn assess(runs: [Run], samples: [Sample], known_mixes: Map<Text, Mix>) -> Assessment {
  proved require are_in_order(runs)
  claim result.findings.size == runs.size

  // Every sample is kept, with just the loads that it could be from.
  claim consecutive.samples_of(result.evidence) == samples
  claim every item in result.evidence { evidence.is_paired(item, runs, known_mixes) }

  // It's marked as failing just when it fails for some mix that it could be.
  claim every item in result.evidence {
    item.is_failing == is_failure(item.sample, runs, known_mixes)
  }

  // A sample that's weak for any run it could be from puts all of those runs in doubt.
  claim every sample in samples {
    every run in 0..runs.size {
      if could_be_from(sample, runs, known_mixes, run)
          and could_be_weak(sample, runs, known_mixes) {
        result.findings[run].status is :in_doubt
      }
    }
  }

  // Whatever a label says, a failure reaches some run. Nor can any label excuse a sample that's too
  // weak for every mix.
  claim every item in result.evidence {
    if runs.size > 0 and (item.is_failing or is_weak_for_all(item.sample, runs, known_mixes)) {
      any finding in result.findings { finding.status is :in_doubt }
    }
  }

  // A supported run has a sample that met the final test, and that no other run can have.
  claim every run in 0..runs.size {
    if result.findings[run].status is :supported {
      any sample in samples {
        is_only_from(sample, runs, run)
          and strength.meets_final_test(sample.cubes, runs[run].mix.final)
      }
    }
  }

  // No sample stands for more concrete than the project allows, even in one very large truck.
  claim every run in 0..runs.size {
    if result.findings[run].status is :supported {
      are_enough(passes_from(runs, samples, run), runs[run])
    }
  }

  // No run is let off if some reading of the labels puts it inside a weak group.
  claim every run in 0..runs.size {
    if is_in_weak_group(runs, samples, known_mixes, run) {
      result.findings[run].status is :in_doubt
    }
  }

  // The group that a finding names is a weak one, and the run is inside it.
  claim every run in 0..runs.size {
    consecutive.is_right(result.findings[run].verdict, runs, samples, known_mixes, run)
  }

  // No run's finding is better or worse than README.md's table says.
  claim every run in 0..runs.size {
    result.findings[run].status == deserved(runs, samples, known_mixes, run)
  }

  // A run is listed as lacking a sample just when it does, whatever else is wrong with it.
  claim every run in 0..runs.size {
    result.findings[run].is_sampled == has_enough_samples(runs, samples, run)
  }

  // The samples behind a finding are those that could be from its run, once each.
  claim every run in 0..runs.size {
    behind = result.findings[run].samples
    is_rising(behind) and every at in 0..samples.size {
      behind.has(at) == could_be_from(samples[at], runs, known_mixes, run)
    }
  }

  paired = samples.map(sample => evidence.of(sample, runs, known_mixes))
  samples_by_run = evidence.by_run(paired, runs.size)
  verdicts = consecutive.verdicts(runs, paired, proof_only(known_mixes))
  prove consecutive.samples_of(paired) == samples
  prove every run in 0..runs.size {
    (verdicts[run] is :weak(_)) == is_in_weak_group(runs, samples, known_mixes, run)
      and (verdicts[run] is :weak(_)
        or (verdicts[run] is :too_few(_)) == has_too_few_results(runs, samples, known_mixes, run))
  }

  findings = List.filled_by(runs.size, at => {
    finding_for(runs[at], samples_by_run[at], paired, verdicts[at])
  })

  prove every run in 0..runs.size {
    findings[run].status == deserved(runs, samples, known_mixes, run)
      and findings[run].is_sampled == has_enough_samples(runs, samples, run)
  } by {
    evidence_says_the_same(runs, samples, known_mixes, run, paired, samples_by_run[run])
  }

  prove every run in 0..runs.size {
    if findings[run].status is :supported { are_enough(passes_from(runs, samples, run), runs[run]) }
  } by {
    supported_has_its_passes(runs, samples, known_mixes, run)
  }

  prove every at in 0..paired.size {
    if runs.size > 0 and paired[at].is_failing {
      any finding in findings { finding.status is :in_doubt }
    }
  } by {
    run = paired[at].origin.candidates[0].run
    prove run < runs.size and evidence.has_candidate_in(paired[at], run)
  }

  Assessment { evidence: paired, findings }
}

// Any sample that could be from a run can count against it, but only its own can count for it.
fn finding_for(run: Run, samples: [Size], paired: [Evidence], verdict: Verdict) -> Finding {
  proved require every at in samples { at < paired.size }
  claim result.samples == samples and result.verdict == verdict
  claim result.is_sampled == are_enough(samples.count(at => is_own(paired[at], run.mix)), run)
  claim if samples.any(at => paired[at].is_failing) { result.status is :in_doubt }
  claim if every at in samples {
    not paired[at].is_failing and not strength.is_weak(paired[at].sample.cubes, run.mix.final)
  } {
    result.status == first_that_applies(
      verdict is :weak(_),
      result.is_sampled,
      any at in samples { is_due(paired[at].sample, run.mix) } or verdict is :too_few(_),
    )
  }

  counted = samples.count(at => paired[at].counts(run.mix))
  is_sampled = counted >= run.samples_needed()
  status: Status = if samples.any(at => paired[at].is_failing) or verdict is :weak(_) {
    :in_doubt
  } else if not is_sampled {
    :undersampled
  } else if samples.any(at => paired[at].outcome(run.mix) is :awaited) or verdict is :too_few(_) {
    :awaiting
  } else {
    :supported
  }

  Finding { status, samples, counted, is_sampled, verdict }
}

// Wherever it's listed, a sample that has no result, or whose label fits no load, supports no run
// that wouldn't be supported without it.
pub proof fn only_a_matched_result_gives_support(
  runs: [Run],
  before: [Sample],
  extra: Sample,
  after: [Sample],
  known_mixes: Map<Text, Mix>,
  run: Int,
) {
  require 0 <= run < runs.size, before.size + after.size < 1 << 48
  require not pairing.fits_the_log(extra.label, runs)
    or not strength.is_complete(extra.cubes, runs[run].mix.final)
  claim if deserved(runs, before + [extra] + after, known_mixes, run) is :supported {
    deserved(runs, before + after, known_mixes, run) is :supported
  }

  consecutive.extra_sample_clears_nothing(runs, before, extra, after, known_mixes, run)
  if counts_for(extra, runs, run) {
    prove could_be_from(extra, runs, known_mixes, run) and is_due(extra, runs[run].mix)
  }
}

// Wherever it's listed, a spare result takes no run out of doubt. Nor does a sample with no result,
// such as a late one.
pub proof fn doubt_is_not_sampled_away(
  runs: [Run],
  before: [Sample],
  extra: Sample,
  after: [Sample],
  known_mixes: Map<Text, Mix>,
  run: Int,
) {
  require are_in_order(runs), 0 <= run < runs.size, before.size + after.size < 1 << 48
  require spares.is_spare(before + [extra] + after, before.size, runs, known_mixes)
    or not strength.is_complete(extra.cubes, runs[run].mix.final)
  claim if assess(runs, before + after, known_mixes) returns was
      and assess(runs, before + [extra] + after, known_mixes) returns now
      and was.findings[run].status is :in_doubt {
    now.findings[run].status is :in_doubt
  }

  consecutive.extra_sample_clears_nothing(runs, before, extra, after, known_mixes, run)
}

// The finding that README.md gives a run, in terms of the samples as they were read.
spec fn deserved(runs: [Run], samples: [Sample], known_mixes: Map<Text, Mix>, run: Int) -> Status {
  require 0 <= run < runs.size

  first_that_applies(
    has_failure(runs, samples, known_mixes, run)
      or is_in_weak_group(runs, samples, known_mixes, run),
    has_enough_samples(runs, samples, run),
    has_result_due(runs, samples, known_mixes, run)
      or has_too_few_results(runs, samples, known_mixes, run),
  )
}

spec fn first_that_applies(is_doubted: Bool, is_sampled: Bool, is_awaited: Bool) -> Status {
  if is_doubted { return :in_doubt }
  if not is_sampled { return :undersampled }
  if is_awaited { :awaiting } else { :supported }
}

spec fn is_own(item: Evidence, mix: Mix) -> Bool {
  item.origin.candidates.size == 1
    and not item.origin.is_contradicted
    and not strength.is_too_late(item.sample.cubes, mix.final)
}

spec fn is_due(sample: Sample, mix: Mix) -> Bool {
  opaque
  not strength.is_complete(sample.cubes, mix.final)
    and not strength.is_too_late(sample.cubes, mix.final)
}

spec fn has_failure(runs: [Run], samples: [Sample], known_mixes: Map<Text, Mix>, run: Int) -> Bool {
  any sample in samples {
    could_be_from(sample, runs, known_mixes, run) and is_failure(sample, runs, known_mixes)
  }
}

spec fn has_enough_samples(runs: [Run], samples: [Sample], run: Int) -> Bool {
  require 0 <= run < runs.size

  are_enough(samples.count(sample => counts_for(sample, runs, run)), runs[run])
}

spec fn counts_for(sample: Sample, runs: [Run], run: Int) -> Bool {
  require 0 <= run < runs.size

  is_only_from(sample, runs, run) and not strength.is_too_late(sample.cubes, runs[run].mix.final)
}

// How many samples met the final test, and can only be from this run.
spec fn passes_from(runs: [Run], samples: [Sample], run: Int) -> Int {
  require 0 <= run < runs.size

  samples.count(sample => {
    is_only_from(sample, runs, run) and strength.meets_final_test(sample.cubes, runs[run].mix.final)
  })
}

spec fn has_result_due(
  runs: [Run],
  samples: [Sample],
  known_mixes: Map<Text, Mix>,
  run: Int,
) -> Bool {
  require 0 <= run < runs.size

  any sample in samples {
    could_be_from(sample, runs, known_mixes, run) and is_due(sample, runs[run].mix)
  }
}
