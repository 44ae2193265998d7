// Sets each sample beside the runs that it could be from.
import ./lab { Sample }
import ./mixes { Mix }
import ./pairing { Origin, could_be_from, fits_a_load }
import ./runs { Run }
import ./strength { Outcome }

// A sample that's been paired with the log. It's `failing` if it fails for any mix that it could
// be.
pub data Evidence { sample: Sample, origin: Origin, is_failing: Bool }

pub fn of(sample: Sample, runs: [Run], known_mixes: Map<Text, Mix>) -> Evidence {
  claim result.sample == sample
  claim every run in 0..runs.size {
    has_candidate_in(result, run) == could_be_from(sample.label, runs, run)
  }

  claim if could_be_weak(sample, runs) { result.is_failing }
  claim if result.origin.certain_run() is some(run) {
    is_only_from(sample, runs, run) and every entry in result.origin.candidates { entry.run == run }
  }

  origin = pairing.origin_of(sample.label, runs)

  // If the log contradicts the label, the mix that it names may be none of the candidates'.
  named = sample.label.mix
  names_another = not origin.candidates.any(entry => named.fits_name(runs[entry.run].mix.name))
  is_failing = origin.candidates.any(entry => fails_as(sample, runs[entry.run].mix))
    or (names_another
      and known_mixes.any((_, mix) => named.fits_name(mix.name) and fails_as(sample, mix)))
  Evidence { sample, origin, is_failing }
}

fn fails_as(sample: Sample, mix: Mix) -> Bool {
  strength.outcome(sample.cubes, mix.final) is :failed
}

// What the sample means for a run of this mix.
pub fn Evidence.outcome(self, mix: Mix) -> Outcome {
  if @is_failing { :failed } else { strength.outcome(@sample.cubes, mix.final) }
}

// For each run, the positions of the samples that could be from it.
pub fn by_run(evidence: [Evidence], run_count: Size) -> List<List<Size>> {
  claim result.size == run_count
  claim every run in 0..run_count {
    every at in result[run] { at < evidence.size and has_candidate_in(evidence[at], run) }
  }

  claim every run in 0..run_count {
    every at in 0..evidence.size {
      if has_candidate_in(evidence[at], run) { result[run].has(at) }
    }
  }

  var found = List.filled(run_count, List<Size>())
  for at, item in evidence {
    for entry in item.origin.candidates { found[entry.run].push(at) }
  }

  found
}

pub spec fn has_candidate_in(item: Evidence, run: Int) -> Bool {
  any entry in item.origin.candidates { entry.run == run }
}

pub spec fn could_be_weak(sample: Sample, runs: [Run]) -> Bool {
  any run in 0..runs.size {
    could_be_from(sample.label, runs, run) and strength.is_weak(sample.cubes, runs[run].mix.final)
  }
}

// The whole label fits a load of this run, and no load of any other.
pub spec fn is_only_from(sample: Sample, runs: [Run], run: Int) -> Bool {
  every other in 0..runs.size { fits_a_load(sample.label, runs[other], 0) == (other == run) }
}
