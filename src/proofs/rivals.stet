// A result only has to be compared with the lowest rival of each load.
part of spares

spec fn are_paired(evidence: [Evidence], runs: [Run], known_mixes: Map<Text, Mix>) -> Bool {
  every item in evidence {
    is_paired(item, runs, known_mixes) and are_listed_once(item.origin.candidates)
  }
}

pub spec fn are_undercuts(
  found: [Rival?],
  samples: [Sample],
  runs: [Run],
  known_mixes: Map<Text, Mix>,
) -> Bool {
  found.size == samples.size and every at in 0..samples.size {
    (found[at] == Rival.result) == is_spare(samples, at, runs, known_mixes)
      and (found[at] is not none) == is_undercut(samples, at, runs, known_mixes)
  }
}

proof fn one_candidate_is_certain(item: Evidence, runs: [Run], known_mixes: Map<Text, Mix>) {
  spec found = item.origin.candidates

  require is_paired(item, runs, known_mixes), are_listed_once(found)

  claim every place: Place {
    if is_certainly_from(item.sample, place, runs, known_mixes) {
      not item.origin.is_contradicted
        and found.size == 1
        and found[0].run == place.run
        and found[0].loads.size == 1
        and found[0].loads[0] == place.load
    }
  } by {
    prove every entry in found {
      every load in entry.loads { Place { run: entry.run, load } == place }
    }

    prove found[found.size - 1].loads[0] == place.load and found[found.size - 1].run == place.run
    prove found[0].loads[found[0].loads.size - 1] == place.load
  }
}

// Each load has the lowest of its rivals among the first `size` samples.
spec fn are_lowest(
  lowest: Map<Place, Rank>,
  rival: Rival,
  samples: [Sample],
  size: Int,
  runs: [Run],
  known_mixes: Map<Text, Mix>,
) -> Bool {
  size <= samples.size
    and (every place, rank in lowest {
      rank.sample < size
        and rival_at(place, rival, samples[rank.sample], runs, known_mixes) == rank.figure.units
    })
    and every at in 0..size {
      every place: Place {
        if rival_at(place, rival, samples[at], runs, known_mixes) is some(figure) {
          lowest.get(place) is some(rank)
            and (rank.figure.units < figure or (rank.figure.units == figure and rank.sample <= at))
        }
      }
    }
}

proof fn lowest_is_enough(
  lowest: Map<Place, Rank>,
  rival: Rival,
  samples: [Sample],
  runs: [Run],
  known_mixes: Map<Text, Mix>,
) {
  require are_lowest(lowest, rival, samples, samples.size, runs, known_mixes)
  claim every at in 0..samples.size {
    is_undercut_by(rival, samples, at, runs, known_mixes) == any place: Place {
      lowest.get(place) is some(other)
        and ranks_above(samples[at], at, other.figure.units, other.sample, place, runs, known_mixes)
    }
  }
}

// Wherever another sample is put in, a result that was undercut still is.
pub proof fn spare_stays_spare(
  before: [Sample],
  extra: Sample,
  after: [Sample],
  at: Int,
  runs: [Run],
  known_mixes: Map<Text, Mix>,
) {
  require 0 <= at < before.size + after.size

  spec fewer = before + after
  spec all = before + [extra] + after
  spec moved = if at < before.size { at } else { at + 1 }
  claim if is_spare(fewer, at, runs, known_mixes) { is_spare(all, moved, runs, known_mixes) }
  claim if is_undercut(fewer, at, runs, known_mixes) { is_undercut(all, moved, runs, known_mixes) }
}
