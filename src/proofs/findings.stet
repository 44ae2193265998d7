// The lemmas behind the claims of `assess`.
part of findings

proof fn supported_has_its_passes(
  runs: [Run],
  samples: [Sample],
  known_mixes: Map<Text, Mix>,
  run: Int,
) {
  require 0 <= run < runs.size, deserved(runs, samples, known_mixes, run) is :supported
  claim are_enough(passes_from(runs, samples, run), runs[run])

  final = runs[run].mix.final
  prove every sample in samples {
    if is_only_from(sample, runs, run) and not strength.is_too_late(sample.cubes, final) {
      strength.meets_final_test(sample.cubes, final)
    }
  } by {
    prove could_be_from(sample, runs, known_mixes, run)
  }
}

// What `finding_for` sees in the evidence behind a run is true of the samples as a whole.
proof fn evidence_says_the_same(
  runs: [Run],
  samples: [Sample],
  known_mixes: Map<Text, Mix>,
  run: Int,
  paired: [Evidence],
  behind: [Size],
) {
  require 0 <= run < runs.size, paired.size == samples.size
  require is_rising(behind), every at in behind { at < samples.size }
  require every at in 0..samples.size {
    paired[at].sample == samples[at]
      and paired[at].is_failing == is_failure(samples[at], runs, known_mixes)
      and behind.has(at) == could_be_from(samples[at], runs, known_mixes, run)
      and (behind.has(at) and paired[at].origin.certain_run() is not none)
        == is_only_from(samples[at], runs, run)
  }

  spec mix = runs[run].mix
  claim behind.any(at => paired[at].is_failing) == has_failure(runs, samples, known_mixes, run)
  claim every at in behind {
    paired[at].is_failing or not strength.is_weak(paired[at].sample.cubes, mix.final)
  }

  claim behind.count(at => is_own(paired[at], mix))
    == samples.count(sample => counts_for(sample, runs, run))
  claim (any at in behind { is_due(paired[at].sample, mix) })
    == has_result_due(runs, samples, known_mixes, run)

  counted_once(runs, samples, run, paired, behind)
}

// Counting a run's samples by their positions gives the same number, as none is there twice.
proof fn counted_once(
  runs: [Run],
  samples: [Sample],
  run: Int,
  paired: [Evidence],
  behind: [Size],
) {
  require 0 <= run < runs.size, samples.size <= paired.size
  require is_rising(behind), every at in behind { at < samples.size }
  require every at in 0..samples.size {
    (behind.has(at) and is_own(paired[at], runs[run].mix)) == counts_for(samples[at], runs, run)
  }

  decreases samples.size
  claim behind.count(at => is_own(paired[at], runs[run].mix))
    == samples.count(sample => counts_for(sample, runs, run))

  if samples.size == 0 { return }
  last = samples.size - 1
  if behind.last() is some(at) and at == last {
    counted_once(runs, samples[..last], run, paired, behind[..behind.size - 1])
  } else {
    counted_once(runs, samples[..last], run, paired, behind)
  }
}
