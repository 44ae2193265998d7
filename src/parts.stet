// Carries the findings about runs over to the columns and slabs that their loads went into.
import ./findings { Finding, Status }
import ./runs { Run }
import ./sheet { Name }

// A load that went into a part: its run's position, and its own position in that run.
pub data Placement { run: Size, load: Size }

// A part has the status of its worst load.
pub data Part { name: Name, status: Status, placements: List<Placement> }

// Returns each part by its name's key. There's a finding for each run.
pub fn gather(runs: [Run], findings: [Finding]) -> Map<Text, Part> {
  require findings.size == runs.size

  // Every part in the log is there, and none looks better than a load that's in it.
  claim every run in 0..runs.size {
    every load in runs[run].loads {
      every name in load.parts { is_no_better(result, name, findings[run].status) }
    }
  }

  // None looks worse than all of its loads, either.
  claim every _, part in result {
    any placement in part.placements {
      placement.run < runs.size and findings[placement.run].status == part.status
    }
  }

  // A part lists the loads that went into it, and no others.
  claim every key, part in result {
    part.name.key == key and every placement in part.placements { went_into(runs, placement, key) }
  }

  claim every run in 0..runs.size {
    every load in 0..runs[run].loads.size {
      every name in runs[run].loads[load].parts { is_listed(result, name, run, load) }
    }
  }

  var parts = Map<Text, Part>()
  for run_at, run in runs {
    status = findings[run_at].status
    for load_at, load in run.loads {
      for name in load.parts {
        edit part = parts.get_or_insert(name.key, Part { name, status, placements: [] })
        if Int(status) < Int(part.status) { part.status = status }
        part.placements.push(Placement { run: run_at, load: load_at })
      }
    }
  }

  parts
}

spec fn is_no_better(parts: Map<Text, Part>, name: Name, status: Status) -> Bool {
  parts.get(name.key) is some(part) and Int(part.status) <= Int(status)
}

spec fn went_into(runs: [Run], placement: Placement, key: Str) -> Bool {
  runs.get(placement.run) is some(run)
    and run.loads.get(placement.load) is some(load)
    and any name in load.parts { name.key == key }
}

spec fn is_listed(parts: Map<Text, Part>, name: Name, run: Int, load: Int) -> Bool {
  parts.get(name.key) is some(part)
    and any placement in part.placements { placement.run == run and placement.load == load }
}
