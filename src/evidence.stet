// Sets each sample beside the runs that it could be from.
import ./lab { Sample }
import ./mixes { Mix }
import ./pairing { Origin, are_listed_once, could_be_from, fits_a_load, is_rising }
import ./runs { Run }
import ./strength { Outcome }

// A sample that's been paired with the log. It's `failing` if it fails for any mix that it could
// be.
pub data Evidence { sample: Sample, origin: Origin, is_failing: Bool }

pub fn of(sample: Sample, runs: [Run], known_mixes: Map<Text, Mix>) -> Evidence {
  claim result.sample == sample and are_listed_once(result.origin.candidates)
  claim is_paired(result, runs)
  claim every run in 0..runs.size {
    has_candidate_in(result, run) == could_be_from(sample.label, runs, run)
  }

  claim if could_be_weak(sample, runs) { result.is_failing }
  claim result.is_failing == is_failure(sample, runs, known_mixes)
  claim every run in 0..runs.size {
    if is_only_from(sample, runs, run) { result.origin.certain_run() == run }
  }

  claim if result.origin.certain_run() is some(run) {
    is_only_from(sample, runs, run) and every entry in result.origin.candidates { entry.run == run }
  }

  origin = pairing.origin_of(sample.label, runs)
  prove every run in 0..runs.size {
    if is_only_from(sample, runs, run) { origin.certain_run() == run }
  } by {
    unfold is_only_from(sample, runs, run)
    prove fits_a_load(sample.label, runs[run], 0)
    prove not origin.is_contradicted and origin.candidates.size > 0
    prove every entry in origin.candidates { entry.run == run }
    prove origin.candidates[0].run == origin.candidates[origin.candidates.size - 1].run
    prove origin.candidates.size == 1
  }

  prove every run: Size {
    every load: Size {
      pairing.could_be_load(sample.label, runs, run, load)
        == any entry in origin.candidates { entry.run == run and entry.loads.has(load) }
    }
  } by {
    unfold pairing.could_be_load(sample.label, runs, run, load)
  }

  // If the log contradicts the label, the mix that it names may be none of the candidates'.
  named = sample.label.mix
  names_another = not origin.candidates.any(entry => named.fits_name(runs[entry.run].mix.name))
  is_failing = origin.candidates.any(entry => fails_as(sample, runs[entry.run].mix))
    or (names_another
      and known_mixes.any((_, mix) => named.fits_name(mix.name) and fails_as(sample, mix)))
  proof unfold is_failure(sample, runs, known_mixes)
  proof if origin.certain_run() is some(run) { unfold is_only_from(sample, runs, run) }
  Evidence { sample, origin, is_failing }
}

fn fails_as(sample: Sample, mix: Mix) -> Bool {
  strength.outcome(sample.cubes, mix.final) is :failed
}

// What the sample means for a run of this mix.
pub fn Evidence.outcome(self, mix: Mix) -> Outcome {
  if @is_failing { :failed } else { strength.outcome(@sample.cubes, mix.final) }
}

// Whether it counts as a sample of a run that it could be from, which is of this mix.
pub fn Evidence.counts(self, mix: Mix) -> Bool {
  @origin.certain_run() is not none and not strength.is_missed(@sample.cubes, mix.final)
}

// For each run, the positions of the samples that could be from it.
pub fn by_run(evidence: [Evidence], run_count: Size) -> List<List<Size>> {
  proved require every item in evidence { are_listed_once(item.origin.candidates) }
  claim result.size == run_count
  claim every run in 0..run_count {
    every at in result[run] { at < evidence.size and has_candidate_in(evidence[at], run) }
  }

  claim every run in 0..run_count {
    every at in 0..evidence.size {
      if has_candidate_in(evidence[at], run) { result[run].has(at) }
    }
  }

  // No sample is counted twice for a run.
  claim every samples in result { is_rising(samples) }

  var found = List.filled(run_count, List<Size>())
  for at, item in evidence {
    invariant every samples in found {
      is_rising(samples) and every other in samples { other < at }
    }

    for done, entry in item.origin.candidates {
      invariant every later in done..item.origin.candidates.size {
        found.get(item.origin.candidates[later].run) is none
          or every other in found[item.origin.candidates[later].run] { other < at }
      }

      found[entry.run].push(at)
    }
  }

  found
}

// The candidates are just the loads that the sample could be from.
pub spec fn is_paired(item: Evidence, runs: [Run]) -> Bool {
  label = item.sample.label
  item.origin.is_contradicted == not pairing.fits_the_log(label, runs)
    and (every entry in item.origin.candidates { entry.run < runs.size and entry.loads.size > 0 })
    and (every run in 0..runs.size {
      has_candidate_in(item, run) == could_be_from(label, runs, run)
    })
    and every run: Size {
      every load: Size {
        pairing.could_be_load(label, runs, run, load)
          == any entry in item.origin.candidates { entry.run == run and entry.loads.has(load) }
      }
    }
}

pub spec fn has_candidate_in(item: Evidence, run: Int) -> Bool {
  any entry in item.origin.candidates { entry.run == run }
}

pub spec fn could_be_weak(sample: Sample, runs: [Run]) -> Bool {
  any run in 0..runs.size {
    could_be_from(sample.label, runs, run) and strength.is_weak(sample.cubes, runs[run].mix.final)
  }
}

// It's weak for a run that it could be from. Or its label names the mix of none of those, and it's
// weak for a mix that the label could name.
pub spec fn is_failure(sample: Sample, runs: [Run], known_mixes: Map<Text, Mix>) -> Bool {
  opaque
  names_a_candidate = any run in 0..runs.size {
    could_be_from(sample.label, runs, run) and sample.label.mix.fits_name(runs[run].mix.name)
  }

  could_be_weak(sample, runs)
    or (not names_a_candidate and any _, mix in known_mixes {
      sample.label.mix.fits_name(mix.name) and strength.is_weak(sample.cubes, mix.final)
    })
}

// The whole label fits a load of this run, and no load of any other.
pub spec fn is_only_from(sample: Sample, runs: [Run], run: Int) -> Bool {
  opaque
  every other in 0..runs.size { fits_a_load(sample.label, runs[other], 0) == (other == run) }
}
