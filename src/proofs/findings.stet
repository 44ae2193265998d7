// The lemmas behind the claims of `assess`.
part of findings

proof fn supported_has_a_pass(
  runs: [Run],
  samples: [Sample],
  known_mixes: Map<Text, Mix>,
  run: Int,
) {
  require 0 <= run < runs.size, deserved(runs, samples, known_mixes, run) is :supported
  claim any sample in samples {
    is_only_from(sample, runs, run) and strength.meets_final_test(sample.cubes, runs[run].mix.final)
  }

  final = runs[run].mix.final
  prove every sample in samples {
    if is_only_from(sample, runs, run) and not strength.is_too_late(sample.cubes, final) {
      strength.meets_final_test(sample.cubes, final)
    }
  } by {
    prove could_be_from(sample.label, runs, run)
    prove strength.is_complete(sample.cubes, final)
  }
}

// What `finding_for` sees in the evidence behind a run is true of the samples as a whole.
proof fn evidence_says_the_same(
  runs: [Run],
  samples: [Sample],
  known_mixes: Map<Text, Mix>,
  run: Int,
  paired: [Evidence],
  behind: [Size],
) {
  require 0 <= run < runs.size, paired.size == samples.size
  require every at in behind { at < samples.size }
  require every at in 0..samples.size {
    paired[at].sample == samples[at]
      and paired[at].is_failing == is_failure(samples[at], runs, known_mixes)
      and behind.has(at) == could_be_from(samples[at].label, runs, run)
      and (behind.has(at) and paired[at].origin.certain_run() is not none)
        == is_only_from(samples[at], runs, run)
  }

  spec mix = runs[run].mix
  claim behind.any(at => paired[at].is_failing) == has_failure(runs, samples, known_mixes, run)
  claim every at in behind {
    paired[at].is_failing or not strength.is_weak(paired[at].sample.cubes, mix.final)
  }

  claim (any at in behind { is_own(paired[at], mix) }) == has_own_sample(runs, samples, run)
  claim (any at in behind { is_due(paired[at].sample, mix) }) == has_result_due(runs, samples, run)
}
