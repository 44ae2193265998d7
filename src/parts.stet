// Carries the findings about runs over to the columns and slabs that their loads went into.
import ./decisions { Portion }
import ./findings { Finding, Status }
import ./names { UnpaddedName }
import ./runs { Run }

// A load that went into a part: its run's position, and its own position in that run. It has its
// run's status, unless it's closed in this part.
pub data Placement { run: Size, load: Size, status: Status }

// A part has the status of its worst load.
pub data Part { name: UnpaddedName, status: Status, placements: List<Placement> }

// Returns each part by its name's key. There's a finding for each run.
pub fn gather(runs: [Run], findings: [Finding], closed: Set<Portion>) -> Map<Text, Part> {
  require findings.size == runs.size

  // Every part in the log is there, and none looks better than a load that's in it.
  claim every run in 0..runs.size {
    every load in 0..runs[run].loads.size {
      every name in runs[run].loads[load].parts {
        is_no_better(result, name, status_in(name.key, run, load, findings, closed))
      }
    }
  }

  // None looks worse than all of its loads, either.
  claim every _, part in result {
    any placement in part.placements { placement.status == part.status }
  }

  // A load keeps its run's finding, except in a part where it's closed.
  claim every key, part in result {
    every placement in part.placements {
      placement.status == status_in(key, placement.run, placement.load, findings, closed)
    }
  }

  // A part lists the loads that went into it, and no others.
  claim every key, part in result {
    part.name.key == key and every placement in part.placements { went_into(runs, placement, key) }
  }

  claim every run in 0..runs.size {
    every load in 0..runs[run].loads.size {
      every name in runs[run].loads[load].parts { is_listed(result, name, run, load) }
    }
  }

  var parts = Map<Text, Part>()
  for run_at, run in runs {
    for load_at, load in run.loads {
      for name in load.parts {
        is_closed = closed.has(Portion { part: name.key, run: run_at, load: load_at })
        status: Status = if is_closed { :closed } else { findings[run_at].status }
        edit part = parts.get_or_insert(name.key, Part { name, status, placements: [] })
        if Int(status) < Int(part.status) { part.status = status }
        part.placements.push(Placement { run: run_at, load: load_at, status })
      }
    }
  }

  parts
}

// The finding for a load in one part. It's none if there's no such run.
pub spec fn status_in(
  key: Text,
  run: Size,
  load: Size,
  findings: [Finding],
  closed: Set<Portion>,
) -> Status? {
  finding = try findings.get(run)
  if closed.has(Portion { part: key, run, load }) { Status.closed } else { finding.status }
}

spec fn is_no_better(parts: Map<Text, Part>, name: UnpaddedName, status: Status?) -> Bool {
  parts.get(name.key) is some(part) and status is some(best) and Int(part.status) <= Int(best)
}

spec fn went_into(runs: [Run], placement: Placement, key: Str) -> Bool {
  runs.get(placement.run) is some(run)
    and run.loads.get(placement.load) is some(load)
    and any name in load.parts { name.key == key }
}

spec fn is_listed(parts: Map<Text, Part>, name: UnpaddedName, run: Int, load: Int) -> Bool {
  parts.get(name.key) is some(part)
    and any placement in part.placements { placement.run == run and placement.load == load }
}

// Closing more loads only changes the parts that they're closed in, and makes none supported.
pub proof fn more_closed_changes_little(
  runs: [Run],
  findings: [Finding],
  fewer: Set<Portion>,
  more: Set<Portion>,
  key: Text,
) {
  require findings.size == runs.size, every portion in fewer { more.has(portion) }
  claim if gather(runs, findings, fewer) returns was and gather(runs, findings, more) returns now {
    (now.get(key)?.status == was.get(key)?.status
        or any portion in more { portion.part == key and not fewer.has(portion) })
      and (now.get(key)?.status != :supported or was.get(key)?.status == :supported)
  }
}
