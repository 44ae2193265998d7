// Decides what the samples show about each run.
import ./consecutive { Verdict }
import ./evidence { Evidence, could_be_weak, is_only_from }
import ./lab { Sample }
import ./mixes { Mix }
import ./pairing { could_be_from }
import ./runs { Run, are_in_order }
import ./strength

// From the worst to the best.
pub table Status | words: Str {
  in_doubt       | "in doubt"
  undersampled   | "undersampled"
  awaiting       | "awaiting results"
  supported      | "supported"
}

// `samples` has the positions in `Assessment.evidence` of those that could be from the run.
// A run that's in doubt may lack a sample of its own too, which `is_sampled` still tells.
pub data Finding { status: Status, samples: List<Size>, is_sampled: Bool, sequence: Verdict }

// There's a finding for each run, in the same order, and evidence for each sample.
pub data Assessment { evidence: List<Evidence>, findings: List<Finding> }

pub fn assess(runs: [Run], samples: [Sample], known_mixes: Map<Text, Mix>) -> Assessment {
  proved require are_in_order(runs)
  claim result.findings.size == runs.size

  // A sample that's weak for any run it could be from puts all of those runs in doubt.
  claim every sample in samples {
    every run in 0..runs.size {
      if could_be_from(sample.label, runs, run) and could_be_weak(sample, runs) {
        result.findings[run].status is :in_doubt
      }
    }
  }

  // A supported run has a sample that met the final test, and that no other run can have.
  claim every run in 0..runs.size {
    if result.findings[run].status is :supported {
      any sample in samples {
        is_only_from(sample, runs, run)
          and strength.meets_final_test(sample.cubes, runs[run].mix.final)
      }
    }
  }

  paired = samples.map(sample => evidence.of(sample, runs, known_mixes))
  samples_by_run = evidence.by_run(paired, runs.size)
  sequences = consecutive.verdicts(runs, paired)
  findings = List.filled_by(runs.size, at => {
    finding_for(runs[at].mix, samples_by_run[at], paired, sequences[at])
  })

  prove every at in 0..samples.size {
    every run in 0..runs.size {
      if could_be_from(samples[at].label, runs, run) and could_be_weak(samples[at], runs) {
        paired[at].is_failing and samples_by_run[run].has(at) and findings[run].status is :in_doubt
      }
    }
  }

  Assessment { evidence: paired, findings }
}

// Any sample that could be from a run can count against it, but only its own can count for it.
fn finding_for(mix: Mix, samples: [Size], paired: [Evidence], sequence: Verdict) -> Finding {
  is_sampled = samples.any(at => counts_as_sample(paired[at], mix))
  status: Status = if samples.any(at => paired[at].is_failing) or sequence is :weak(_) {
    :in_doubt
  } else if not is_sampled {
    :undersampled
  } else if samples.any(at => paired[at].outcome(mix) is :awaiting) or sequence is :too_few(_) {
    :awaiting
  } else {
    :supported
  }

  Finding { status, samples, is_sampled, sequence }
}

fn counts_as_sample(item: Evidence, mix: Mix) -> Bool {
  item.origin.certain_run() is not none and item.outcome(mix) is not :missed
}
