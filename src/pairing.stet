// Finds the loads that a sample could have been taken from.
import ./labels { Label }
import ./runs { Run }

// Some of one run's loads. `run` is a position among the runs, and `loads` are positions in it.
pub data Candidates { run: Size, loads: List<Size> }

// Where a sample could be from. If no load fits its whole label, it `is_contradicted`, and the
// candidates are the loads that would fit if one field had been misread, and any whose ticket it
// gives clearly.
pub data Origin { candidates: List<Candidates>, is_contradicted: Bool }

pub fn Origin.is_unknown(self) -> Bool { @candidates.is_empty() }

// The one run that the sample must be from, if there is one. No other run may rely on the sample.
pub fn Origin.certain_run(self) -> Size? {
  if @candidates is [only] and not @is_contradicted { only.run } else { none }
}

// The candidates in one run, which has to have some.
pub fn Origin.loads_in(self, run: Size) -> [Size] {
  entry = @candidates[@candidates.partition_point(other => other.run < run)]
  if entry.run != run {
    panic("the run has a candidate, and the candidates are in order")
  }

  entry.loads
}

pub fn origin_of(label: Label, runs: [Run]) -> Origin {
  claim lists_exactly(result.candidates, label, runs, if result.is_contradicted { 1 } else { 0 })
  claim are_listed_once(result.candidates)
  claim result.is_contradicted == not runs.any(run => fits_a_load(label, run, 0))
  claim every entry in result.candidates { could_be_from(label, runs, entry.run) }
  claim every run in 0..runs.size {
    if could_be_from(label, runs, run) {
      any entry in result.candidates { entry.run == run }
    }
  }

  fitting = candidates_within(label, runs, 0)
  if not fitting.is_empty() {
    return Origin { candidates: fitting, is_contradicted: false }
  }

  Origin { candidates: candidates_within(label, runs, 1), is_contradicted: true }
}

// The loads that disagree with at most `allowed` fields of the label, in order.
fn candidates_within(label: Label, runs: [Run], allowed: u8) -> List<Candidates> {
  claim lists_exactly(result, label, runs, allowed) and are_listed_once(result)

  var found = List<Candidates>()
  for at, run in runs {
    loads = loads_within(label, run, allowed)
    if not loads.is_empty() { found.push(Candidates { run: at, loads }) }
  }

  found
}

fn loads_within(label: Label, run: Run, allowed: u8) -> List<Size> {
  claim is_rising(result)
  claim every at in result { at < run.loads.size and misfits(label, run, at) <= allowed }
  claim every at in 0..run.loads.size {
    if misfits(label, run, at) <= allowed { result.has(at) }
  }

  var found = List<Size>(), spare = Int(allowed)
  if not label.date.fits(run.date_text) { spare -= 1 }
  if spare < 0 { return found }
  is_excused = spare < allowed and label.ticket.is_clear()
  if not is_excused and not label.mix.fits_name(run.mix.name) { spare -= 1 }
  if spare < 0 { return found }
  for at, load in run.loads {
    invariant every done in 0..at {
      if misfits(label, run, done) <= allowed { found.has(done) }
    }

    proof unfold misfits(label, run, at)
    if spare > 0 or label.ticket.fits_name(load.ticket) { found.push(at) }
  }

  found
}

// How many of the label's three fields disagree with one load of a run. Beside a clear ticket, the
// date and the mix count as one, so that the load with that ticket is never ruled out by them.
pub spec fn misfits(label: Label, run: Run, at: Int) -> Int {
  opaque
  of_pour = (if label.date.fits(run.date_text) { 0 } else { 1 })
    + (if label.mix.fits_name(run.mix.name) { 0 } else { 1 })
  (if label.ticket.is_clear() { min(of_pour, 1) } else { of_pour })
    + (if run.loads.get(at) is some(load) and label.ticket.fits_name(load.ticket) { 0 } else { 1 })
}

pub spec fn fits_a_load(label: Label, run: Run, allowed: Int) -> Bool {
  any at in 0..run.loads.size { misfits(label, run, at) <= allowed }
}

// The label fits a load of this run, or it fits no load anywhere and is one field away from one.
pub spec fn could_be_from(label: Label, runs: [Run], run: Int) -> Bool {
  opaque
  allowed = if runs.any(other => fits_a_load(label, other, 0)) { 0 } else { 1 }
  0 <= run < runs.size and fits_a_load(label, runs[run], allowed)
}

// Whether `found` has all the loads with at most `allowed` misfits, and no others.
pub spec fn lists_exactly(found: [Candidates], label: Label, runs: [Run], allowed: Int) -> Bool {
  (every entry in found {
    entry.run < runs.size and entry.loads.size > 0 and every at in entry.loads {
      at < runs[entry.run].loads.size and misfits(label, runs[entry.run], at) <= allowed
    }
  })
    and every run in 0..runs.size {
      every at in 0..runs[run].loads.size {
        if misfits(label, runs[run], at) <= allowed {
          any entry in found { entry.run == run and entry.loads.has(at) }
        }
      }
    }
}

// The runs are in order, and so are the loads of each, with no repeats.
pub spec fn are_listed_once(found: [Candidates]) -> Bool {
  every later in 0..found.size {
    found[later].loads.size > 0
      and is_rising(found[later].loads)
      and every earlier in 0..later { found[earlier].run < found[later].run }
  }
}

pub spec fn is_rising(positions: [Size]) -> Bool {
  every later in 0..positions.size {
    every earlier in 0..later { positions[earlier] < positions[later] }
  }
}

// The same as `could_be_from`, for one load of the run.
pub spec fn could_be_load(label: Label, runs: [Run], run: Int, load: Int) -> Bool {
  opaque

  allowed = if fits_the_log(label, runs) { 0 } else { 1 }
  0 <= run < runs.size
    and 0 <= load < runs[run].loads.size
    and misfits(label, runs[run], load) <= allowed
}

pub spec fn fits_the_log(label: Label, runs: [Run]) -> Bool {
  runs.any(run => fits_a_load(label, run, 0))
}

pub proof fn a_run_is_its_loads(label: Label, runs: [Run]) {
  claim every run: Size {
    every load: Size {
      if could_be_load(label, runs, run, load) {
        run < runs.size and could_be_from(label, runs, run)
      }
    }
  }

  claim every run in 0..runs.size {
    if could_be_from(label, runs, run) {
      any load in 0..runs[run].loads.size { could_be_load(label, runs, run, load) }
    }
  }

  claim if fits_the_log(label, runs) {
    any run in 0..runs.size { could_be_from(label, runs, run) }
  }
}
