// Finds the loads that a sample could have been taken from.
import ./labels { Label }
import ./runs { Place, Run }

// Some of one run's loads. `run` is a position among the runs, and `loads` are positions in it.
pub data Candidates { run: Size, loads: List<Size> }

// How much of a label has to fit a load, for that load to be a candidate.
pub type Fit = whole | all_but_one_field | one_legible_field | nothing

// Where a sample could be from. If no load fits its whole label, it `is_contradicted`.
pub data Origin { candidates: List<Candidates>, is_contradicted: Bool }

pub fn Origin.is_unknown(self) -> Bool { @candidates.is_empty() }

// The one run that the sample must be from, if there is one. No other run may rely on the sample.
pub fn Origin.certain_run(self) -> Size? {
  if @candidates is [only] and not @is_contradicted { only.run } else { none }
}

// The one load that the sample must be from, if its whole label fits that load alone.
pub fn Origin.certain_load(self) -> Place? {
  run = try @certain_run()
  [load] = @candidates[0].loads else return none
  Place { run, load }
}

// The candidates in one run, which has to have some.
pub fn Origin.loads_in(self, run: Size) -> [Size] {
  entry = @candidates[@candidates.partition_point(other => other.run < run)]
  if entry.run != run {
    panic("the run has a candidate, and the candidates are in order")
  }

  entry.loads
}

// The loads that fit the whole label. If there are none, those that would fit if one field had been
// misread, and any whose ticket it gives clearly.
pub fn origin_of(label: Label, runs: [Run]) -> Origin {
  claim lists_exactly(result.candidates, label, runs, near_fit(label, runs))
  claim are_listed_once(result.candidates)
  claim result.is_contradicted == not fits_the_log(label, runs)
  claim result.is_unknown() == is_stray(label, runs)

  fitting = candidates_within(label, runs, :whole)
  if not fitting.is_empty() {
    return Origin { candidates: fitting, is_contradicted: false }
  }

  Origin { candidates: candidates_within(label, runs, :all_but_one_field), is_contradicted: true }
}

// For a stray label, which `origin_of` can't place: the loads that fit any legible field of it, or
// else every load.
pub fn wide_origin_of(label: Label, runs: [Run]) -> Origin {
  claim lists_exactly(result.candidates, label, runs, wide_fit(label, runs))
  claim are_listed_once(result.candidates)
  claim result.is_contradicted and result.is_unknown() == runs.is_empty()

  sharing = candidates_within(label, runs, :one_legible_field)
  candidates = if sharing.is_empty() { candidates_within(label, runs, :nothing) } else { sharing }
  Origin { candidates, is_contradicted: true }
}

// The loads that fit that much of the label, in order.
fn candidates_within(label: Label, runs: [Run], fit: Fit) -> List<Candidates> {
  claim lists_exactly(result, label, runs, fit) and are_listed_once(result)

  var found = List<Candidates>()
  for at, run in runs {
    loads = loads_that_fit(label, run, fit)
    if not loads.is_empty() { found.push(Candidates { run: at, loads }) }
  }

  found
}

fn loads_that_fit(label: Label, run: Run, fit: Fit) -> List<Size> {
  claim is_rising(result)
  claim every at in result { at < run.loads.size and fits_load(label, run, at, fit) }
  claim every at in 0..run.loads.size {
    if fits_load(label, run, at, fit) { result.has(at) }
  }

  match fit {
    :whole => loads_within(label, run, 0)
    :all_but_one_field => loads_within(label, run, 1)
    :one_legible_field => loads_sharing_a_field(label, run)
    :nothing => List.filled_by(run.loads.size, at => at)
  }
}

// The loads that disagree with at most `allowed` fields of the label.
fn loads_within(label: Label, run: Run, allowed: u8) -> List<Size> {
  claim is_rising(result)
  claim every at in result { at < run.loads.size and misfits(label, run, at) <= allowed }
  claim every at in 0..run.loads.size {
    if misfits(label, run, at) <= allowed { result.has(at) }
  }

  var found = List<Size>(), misfits_left = Int(allowed)
  is_date_wrong = not label.date.fits(run.date_text)
  if is_date_wrong { misfits_left -= 1 }
  if misfits_left < 0 { return found }

  // A clear ticket points to its load even if the date and the mix are both wrong. If they counted
  // as two misfits, that load would be no candidate, and could escape the sample's failure.
  is_mix_excused = is_date_wrong and label.ticket.is_clear()
  if not is_mix_excused and not label.mix.fits_name(run.mix.name) { misfits_left -= 1 }
  if misfits_left < 0 { return found }
  for at, load in run.loads {
    invariant every done in 0..at {
      if misfits(label, run, done) <= allowed { found.has(done) }
    }

    proof unfold misfits(label, run, at)
    if misfits_left > 0 or label.ticket.fits_name(load.ticket) { found.push(at) }
  }

  found
}

fn loads_sharing_a_field(label: Label, run: Run) -> List<Size> {
  claim is_rising(result)
  claim every at in result { at < run.loads.size and shares_a_field(label, run, at) }
  claim every at in 0..run.loads.size {
    if shares_a_field(label, run, at) { result.has(at) }
  }

  fits_pour = (label.date.is_legible() and label.date.fits(run.date_text))
    or (label.mix.is_legible() and label.mix.fits_name(run.mix.name))
  has_ticket = label.ticket.is_legible()
  var found = List<Size>()
  for at, load in run.loads {
    if fits_pour or (has_ticket and label.ticket.fits_name(load.ticket)) { found.push(at) }
  }

  found
}

// How many of the label's three fields disagree with one load of a run. Beside a clear ticket, the
// date and the mix count as one, so that the load with that ticket is never ruled out by them.
pub spec fn misfits(label: Label, run: Run, at: Int) -> Int {
  opaque
  of_pour = (if label.date.fits(run.date_text) { 0 } else { 1 })
    + (if label.mix.fits_name(run.mix.name) { 0 } else { 1 })
  (if label.ticket.is_clear() { min(of_pour, 1) } else { of_pour })
    + (if run.loads.get(at) is some(load) and label.ticket.fits_name(load.ticket) { 0 } else { 1 })
}

spec fn shares_a_field(label: Label, run: Run, at: Int) -> Bool {
  load = run.loads.get(at) else return false
  (label.ticket.is_legible() and label.ticket.fits_name(load.ticket))
    or (label.date.is_legible() and label.date.fits(run.date_text))
    or (label.mix.is_legible() and label.mix.fits_name(run.mix.name))
}

pub spec fn fits_load(label: Label, run: Run, at: Int, fit: Fit) -> Bool {
  opaque

  match fit {
    :whole => misfits(label, run, at) <= 0
    :all_but_one_field => misfits(label, run, at) <= 1
    :one_legible_field => shares_a_field(label, run, at)
    :nothing => true
  }
}

pub spec fn fits_a_load(label: Label, run: Run, fit: Fit) -> Bool {
  any at in 0..run.loads.size { fits_load(label, run, at, fit) }
}

pub spec fn fits_the_log(label: Label, runs: [Run]) -> Bool {
  runs.any(run => fits_a_load(label, run, :whole))
}

// The label fits no load, even if one of its fields was misread.
pub spec fn is_stray(label: Label, runs: [Run]) -> Bool {
  not runs.any(run => fits_a_load(label, run, near_fit(label, runs)))
}

pub spec fn near_fit(label: Label, runs: [Run]) -> Fit {
  if fits_the_log(label, runs) { :whole } else { :all_but_one_field }
}

pub spec fn wide_fit(label: Label, runs: [Run]) -> Fit {
  if runs.any(run => fits_a_load(label, run, :one_legible_field)) {
    :one_legible_field
  } else {
    :nothing
  }
}

// Whether `found` has all the loads that fit that much of the label, and no others.
pub spec fn lists_exactly(found: [Candidates], label: Label, runs: [Run], fit: Fit) -> Bool {
  (every entry in found {
    entry.run < runs.size and entry.loads.size > 0 and every at in entry.loads {
      at < runs[entry.run].loads.size and fits_load(label, runs[entry.run], at, fit)
    }
  })
    and every run in 0..runs.size {
      every at in 0..runs[run].loads.size {
        if fits_load(label, runs[run], at, fit) {
          any entry in found { entry.run == run and entry.loads.has(at) }
        }
      }
    }
}

pub proof fn lists_the_runs(found: [Candidates], label: Label, runs: [Run], fit: Fit) {
  require lists_exactly(found, label, runs, fit)
  claim every run in 0..runs.size {
    fits_a_load(label, runs[run], fit) == any entry in found { entry.run == run }
  }
}

// The runs are in order, and so are the loads of each, with no repeats.
pub spec fn are_listed_once(found: [Candidates]) -> Bool {
  every later in 0..found.size {
    found[later].loads.size > 0
      and is_rising(found[later].loads)
      and every earlier in 0..later { found[earlier].run < found[later].run }
  }
}

pub spec fn is_rising(positions: [Size]) -> Bool {
  every later in 0..positions.size {
    every earlier in 0..later { positions[earlier] < positions[later] }
  }
}
