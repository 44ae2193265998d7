// Sets each sample beside the runs that it could be from.
import ./lab { Sample }
import ./mixes { Mix }
import ./pairing { Fit, Origin, are_listed_once, fits_a_load, is_rising, is_stray }
import ./runs { Run }
import ./strength { Outcome }

// A sample that's been paired with the log. It's `failing` if it fails for any mix that it could
// be.
pub data Evidence { sample: Sample, origin: Origin, is_failing: Bool }

pub fn of(sample: Sample, runs: [Run], known_mixes: Map<Text, Mix>) -> Evidence {
  claim result.sample == sample and are_listed_once(result.origin.candidates)
  claim is_paired(result, runs, known_mixes)
  claim every run in 0..runs.size {
    has_candidate_in(result, run) == could_be_from(sample, runs, known_mixes, run)
  }

  claim if could_be_weak(sample, runs, known_mixes) { result.is_failing }
  claim result.is_failing == is_failure(sample, runs, known_mixes)
  claim if runs.size > 0 and is_weak_for_all(sample, runs, known_mixes) { result.is_failing }

  claim if result.is_failing and runs.size > 0 { not result.origin.is_unknown() }
  claim every run in 0..runs.size {
    if is_only_from(sample, runs, run) { result.origin.certain_run() == run }
  }

  claim if result.origin.certain_run() is some(run) {
    is_only_from(sample, runs, run) and every entry in result.origin.candidates { entry.run == run }
  }

  near = pairing.origin_of(sample.label, runs)
  is_failing = if near.is_unknown() {
    fails_as_stray(sample, runs, known_mixes)
  } else {
    fails_from(sample, near, runs, known_mixes)
  }

  // A failure has to be from somewhere, however little its label says.
  origin = if is_failing and near.is_unknown() {
    pairing.wide_origin_of(sample.label, runs)
  } else {
    near
  }

  proof candidates_are_its_loads(origin.candidates, sample, runs, known_mixes)
  prove every run in 0..runs.size {
    if is_only_from(sample, runs, run) { origin.certain_run() == run }
  } by {
    unfold is_only_from(sample, runs, run)
    prove fits_a_load(sample.label, runs[run], :whole)
    prove not origin.is_contradicted and origin.candidates.size > 0
    prove every entry in origin.candidates { entry.run == run }
    prove origin.candidates[0].run == origin.candidates[origin.candidates.size - 1].run
  }

  Evidence { sample, origin, is_failing }
}

// If the log contradicts the label, the mix that it names may be none of the candidates'.
fn fails_from(sample: Sample, origin: Origin, runs: [Run], known_mixes: Map<Text, Mix>) -> Bool {
  proved require not is_stray(sample.label, runs)
  proved require pairing.lists_exactly(
    origin.candidates,
    sample.label,
    runs,
    pairing.near_fit(sample.label, runs),
  )
  claim result == is_failure(sample, runs, known_mixes)

  proof candidates_are_its_loads(origin.candidates, sample, runs, known_mixes)
  named = sample.label.mix
  names_another = not origin.candidates.any(entry => named.fits_name(runs[entry.run].mix.name))
  prove names_another == not any run in 0..runs.size {
    could_be_from(sample, runs, known_mixes, run) and named.fits_name(runs[run].mix.name)
  }

  prove could_be_weak(sample, runs, known_mixes)
    == any entry in origin.candidates { strength.is_weak(sample.cubes, runs[entry.run].mix.final) }

  proof unfold is_failure(sample, runs, known_mixes)
  fails_as_a_candidate(sample, origin, runs)
    or (names_another and fails_as_named(sample, known_mixes))
}

// With no candidates to go by, a sample is judged by the mix that it names, if it names one.
fn fails_as_stray(sample: Sample, runs: [Run], known_mixes: Map<Text, Mix>) -> Bool {
  claim result == is_weak_stray(sample, runs, known_mixes)

  if known_mixes.any((_, mix) => sample.label.mix.fits_name(mix.name)) {
    fails_as_named(sample, known_mixes)
  } else {
    wide = pairing.wide_origin_of(sample.label, runs)
    proof pairing.lists_the_runs(
      wide.candidates,
      sample.label,
      runs,
      pairing.wide_fit(sample.label, runs),
    )
    fails_as_a_candidate(sample, wide, runs)
  }
}

fn fails_as_a_candidate(sample: Sample, origin: Origin, runs: [Run]) -> Bool {
  proved require every entry in origin.candidates { entry.run < runs.size }
  claim result
    == any entry in origin.candidates { strength.is_weak(sample.cubes, runs[entry.run].mix.final) }

  origin.candidates.any(entry => fails_as(sample, runs[entry.run].mix))
}

fn fails_as_named(sample: Sample, known_mixes: Map<Text, Mix>) -> Bool {
  known_mixes.any((_, mix) => sample.label.mix.fits_name(mix.name) and fails_as(sample, mix))
}

fn fails_as(sample: Sample, mix: Mix) -> Bool {
  strength.outcome(sample.cubes, mix.final).is_failure()
}

// What its cubes say by this mix's rules. It may be failing for another mix even if it passed.
pub fn Evidence.outcome(self, mix: Mix) -> Outcome { strength.outcome(@sample.cubes, mix.final) }

// Whether it counts as a sample of a run that it could be from, which is of this mix.
pub fn Evidence.counts(self, mix: Mix) -> Bool {
  @origin.certain_run() is not none and not @outcome(mix).is_too_late()
}

// For each run, the positions of the samples that could be from it.
pub fn by_run(evidence: [Evidence], run_count: Size) -> List<List<Size>> {
  proved require every item in evidence { are_listed_once(item.origin.candidates) }
  claim result.size == run_count
  claim every run in 0..run_count {
    every at in result[run] { at < evidence.size and has_candidate_in(evidence[at], run) }
  }

  claim every run in 0..run_count {
    every at in 0..evidence.size {
      if has_candidate_in(evidence[at], run) { result[run].has(at) }
    }
  }

  // No sample is counted twice for a run.
  claim every samples in result { is_rising(samples) }

  var found = List.filled(run_count, List<Size>())
  for at, item in evidence {
    invariant every samples in found {
      is_rising(samples) and every other in samples { other < at }
    }

    for done, entry in item.origin.candidates {
      invariant every later in done..item.origin.candidates.size {
        found.get(item.origin.candidates[later].run) is none
          or every other in found[item.origin.candidates[later].run] { other < at }
      }

      found[entry.run].push(at)
    }
  }

  found
}

// The candidates are just the loads that the sample could be from.
pub spec fn is_paired(item: Evidence, runs: [Run], known_mixes: Map<Text, Mix>) -> Bool {
  sample = item.sample
  item.origin.is_contradicted == not pairing.fits_the_log(sample.label, runs)
    and (every entry in item.origin.candidates { entry.run < runs.size and entry.loads.size > 0 })
    and (every run in 0..runs.size {
      has_candidate_in(item, run) == could_be_from(sample, runs, known_mixes, run)
    })
    and every run: Size {
      every load: Size {
        could_be_load(sample, runs, known_mixes, run, load)
          == any entry in item.origin.candidates { entry.run == run and entry.loads.has(load) }
      }
    }
}

pub spec fn has_candidate_in(item: Evidence, run: Int) -> Bool {
  any entry in item.origin.candidates { entry.run == run }
}

// Only a failure is looked for more widely than `pairing.origin_of` does.
spec fn fit_of(sample: Sample, runs: [Run], known_mixes: Map<Text, Mix>) -> Fit {
  opaque

  if is_stray(sample.label, runs) and is_weak_stray(sample, runs, known_mixes) {
    pairing.wide_fit(sample.label, runs)
  } else {
    pairing.near_fit(sample.label, runs)
  }
}

pub spec fn could_be_from(
  sample: Sample,
  runs: [Run],
  known_mixes: Map<Text, Mix>,
  run: Int,
) -> Bool {
  opaque
  0 <= run < runs.size and fits_a_load(sample.label, runs[run], fit_of(sample, runs, known_mixes))
}

// The same as `could_be_from`, for one load of the run.
pub spec fn could_be_load(
  sample: Sample,
  runs: [Run],
  known_mixes: Map<Text, Mix>,
  run: Int,
  load: Int,
) -> Bool {
  opaque

  0 <= run < runs.size
    and 0 <= load < runs[run].loads.size
    and pairing.fits_load(sample.label, runs[run], load, fit_of(sample, runs, known_mixes))
}

proof fn candidates_are_its_loads(
  found: [pairing.Candidates],
  sample: Sample,
  runs: [Run],
  known_mixes: Map<Text, Mix>,
) {
  require pairing.lists_exactly(found, sample.label, runs, fit_of(sample, runs, known_mixes))
  claim every run in 0..runs.size {
    could_be_from(sample, runs, known_mixes, run) == any entry in found { entry.run == run }
  }

  claim every run: Size {
    every load: Size {
      could_be_load(sample, runs, known_mixes, run, load)
        == any entry in found { entry.run == run and entry.loads.has(load) }
    }
  }

  pairing.lists_the_runs(found, sample.label, runs, fit_of(sample, runs, known_mixes))
}

pub proof fn a_run_is_its_loads(sample: Sample, runs: [Run], known_mixes: Map<Text, Mix>) {
  claim every run: Size {
    every load: Size {
      if could_be_load(sample, runs, known_mixes, run, load) {
        run < runs.size and could_be_from(sample, runs, known_mixes, run)
      }
    }
  }

  claim every run in 0..runs.size {
    if could_be_from(sample, runs, known_mixes, run) {
      any load in 0..runs[run].loads.size { could_be_load(sample, runs, known_mixes, run, load) }
    }
  }

  claim if pairing.fits_the_log(sample.label, runs) {
    any run in 0..runs.size { could_be_from(sample, runs, known_mixes, run) }
  }
}

pub spec fn could_be_weak(sample: Sample, runs: [Run], known_mixes: Map<Text, Mix>) -> Bool {
  any run in 0..runs.size {
    could_be_from(sample, runs, known_mixes, run)
      and strength.is_weak(sample.cubes, runs[run].mix.final)
  }
}

// It's weak for a run that it could be from. Or its label names the mix of none of those, and it's
// weak for a mix that the label could name. A stray label has a rule of its own.
pub spec fn is_failure(sample: Sample, runs: [Run], known_mixes: Map<Text, Mix>) -> Bool {
  opaque

  if is_stray(sample.label, runs) { return is_weak_stray(sample, runs, known_mixes) }
  names_a_candidate = any run in 0..runs.size {
    could_be_from(sample, runs, known_mixes, run) and sample.label.mix.fits_name(runs[run].mix.name)
  }

  could_be_weak(sample, runs, known_mixes)
    or (not names_a_candidate and any _, mix in known_mixes {
      sample.label.mix.fits_name(mix.name) and strength.is_weak(sample.cubes, mix.final)
    })
}

// It's weak for a mix that its label could name. If the label could name none, it's weak for one of
// the loads that a stray label is given.
spec fn is_weak_stray(sample: Sample, runs: [Run], known_mixes: Map<Text, Mix>) -> Bool {
  opaque

  label = sample.label
  if any _, mix in known_mixes { label.mix.fits_name(mix.name) } {
    any _, mix in known_mixes {
      label.mix.fits_name(mix.name) and strength.is_weak(sample.cubes, mix.final)
    }
  } else {
    any run in runs {
      fits_a_load(label, run, pairing.wide_fit(label, runs))
        and strength.is_weak(sample.cubes, run.mix.final)
    }
  }
}

pub spec fn is_weak_for_all(sample: Sample, runs: [Run], known_mixes: Map<Text, Mix>) -> Bool {
  (every run in runs { strength.is_weak(sample.cubes, run.mix.final) })
    and every _, mix in known_mixes { strength.is_weak(sample.cubes, mix.final) }
}

// The whole label fits a load of this run, and no load of any other.
pub spec fn is_only_from(sample: Sample, runs: [Run], run: Int) -> Bool {
  opaque
  every other in 0..runs.size {
    fits_a_load(sample.label, runs[other], :whole) == (other == run)
  }
}
