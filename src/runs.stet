// Cuts each pour, which is one mix on one date, into the runs of loads that each need a sample.
import time { Date }
import ./deliveries { Load }
import ./mixes { CubicMetres, Mix }

// The loads that one sample may stand for. A truck that's over the volume limit is a run by itself,
// which needs several.
pub type Run {
  pub readonly mix: Mix,
  pub readonly date: Date,
  pub readonly date_text: Text,  // Every sample's label is compared with this.
  pub readonly loads: List<Load>,
  pub readonly volume: CubicMetres,
}
  claim @loads.size >= 1
  claim @date_text == "{@date}"
  claim every load in @loads { load.mix == @mix and load.date == @date }
  claim @volume == @loads.sum(load => load.volume)
  claim if @mix.run_limit.loads is some(most) { @loads.size <= most }
  claim if @mix.run_limit.volume is some(most) { @volume <= most or @loads.size == 1 }

// A load, by its run's position and its own position in that run.
pub data Place { run: Size, load: Size }

Place is Ordered

fn Run.new(load: Load) -> Run {
  Run {
    mix: load.mix,
    date: load.date,
    date_text: "{load.date}",
    loads: [load],
    volume: load.volume,
  }
}

pub fn Run.samples_needed(self) -> Int {
  claim every samples: Int { are_enough(samples, self) == (samples >= result) }

  most = @mix.run_limit.volume else return 1
  if @volume <= most { 1 } else { @volume.units.ceil_div(most.units) }
}

fn Run.has_room_for(self, load: Load) -> Bool {
  if load.mix != @mix or load.date != @date { return false }
  if @mix.run_limit.loads is some(most) and @loads.size >= most { return false }
  if @mix.run_limit.volume is some(most) and @volume + load.volume > most { return false }
  true
}

fn Run.add(edit self, load: Load) {
  proved require @has_room_for(load)

  @loads.push(load)
  @volume += load.volume
}

// Takes the loads in the order that `deliveries.read` gives, and fills each run before the next.
pub fn split(loads: [Load]) -> List<Run> {
  // No load is lost, repeated or moved.
  claim result.flat_map(run => run.loads) == loads
  claim if deliveries.are_in_order(loads) { are_in_order(result) } by { order_survives(result) }

  // No run ends while the next load could have joined it, so no sample is asked for without need.
  claim every at in 1..result.size { has_to_end(result[at - 1], result[at].loads[0]) }

  var runs = List<Run>()
  var current = Run(loads.first() else return runs)
  for at in 1..loads.size {
    invariant runs.flat_map(run => run.loads) + current.loads == loads[..at]
    invariant if runs.size > 0 { has_to_end(runs[runs.size - 1], current.loads[0]) }

    load = loads[at]
    if current.has_room_for(load) {
      current.add(load)
    } else {
      runs.push(replace(edit current, Run(load)))
    }
  }

  runs.push(current)
  runs
}

// Whether this many samples may stand for the run between them.
pub spec fn are_enough(samples: Int, run: Run) -> Bool {
  samples >= 1
    and if run.mix.run_limit.volume is some(most) {
      run.volume.units <= samples * most.units
    } else {
      true
    }
}

// The next load is of another pour, or would take the run over one of its limits.
spec fn has_to_end(run: Run, next: Load) -> Bool {
  limit = run.mix.run_limit
  next.mix != run.mix
    or next.date != run.date
    or (limit.loads is some(most) and run.loads.size + 1 > most)
    or (limit.volume is some(most) and run.loads.sum(load => load.volume) + next.volume > most)
}

// Each mix's runs are together, and their loads are in order of date and time.
pub spec fn are_in_order(runs: [Run]) -> Bool {
  every later in 0..runs.size {
    every earlier in 0..later {
      every a in runs[earlier].loads {
        every b in runs[later].loads { deliveries.may_precede(a, b) }
      }
    }
  }
}

proof fn order_survives(runs: [Run]) {
  claim if deliveries.are_in_order(runs.flat_map(run => run.loads)) { are_in_order(runs) }

  last = runs.last() else return
  before = runs[..runs.size - 1]
  front = before.flat_map(run => run.loads)
  whole = runs.flat_map(run => run.loads)
  if not deliveries.are_in_order(whole) { return }
  prove whole == front + last.loads
  prove deliveries.are_in_order(front)
  order_survives(before)
  prove every a in front {
    every b in last.loads { deliveries.may_precede(a, b) }
  }

  prove every run in before {
    every a in run.loads { front.has(a) }
  }
}
