// Finds the results that may only repeat a truck's lower one, and so mustn't hide a weak group.
part proofs/rivals

import ./consecutive { samples_of }
import ./evidence { Evidence, could_be_load, is_paired }
import ./lab { Sample }
import ./mixes { FinalTest, Mix, Mpa }
import ./pairing { are_listed_once, fits_the_log }
import ./runs { Place, Run }
import ./strength { Cube }

// What may be lower than a result from the same load.
pub type Rival = result | failure

// Of two equal figures, the one that's listed first ranks as the lower.
data Rank { figure: Mpa, sample: Size }

Rank is Ordered

// For each sample, the kind of rival that undercuts its result, if any does. If both kinds do, it's
// `result`, which makes the sample spare.
pub fn undercuts(
  runs: [Run],
  evidence: [Evidence],
  known_mixes: ProofOnly<Map<Text, Mix>>,
) -> List<Rival?> {
  proved require are_paired(evidence, runs, known_mixes)
  claim are_undercuts(result, samples_of(evidence), runs, known_mixes)

  by_a_result = undercut_by(:result, runs, evidence, known_mixes)
  by_a_failure = undercut_by(:failure, runs, evidence, known_mixes)
  List.filled_by(evidence.size, at => {
    if by_a_result[at] { Rival.result } else if by_a_failure[at] { Rival.failure } else { none }
  })
}

// For each sample, whether its result could be from a load that has a lower rival of this kind.
fn undercut_by(
  rival: Rival,
  runs: [Run],
  evidence: [Evidence],
  known_mixes: ProofOnly<Map<Text, Mix>>,
) -> List<Bool> {
  proved require are_paired(evidence, runs, known_mixes)
  claim result.size == evidence.size
  claim every at in 0..evidence.size {
    result[at] == is_undercut_by(rival, samples_of(evidence), at, runs, known_mixes)
  }

  lowest = lowest_by_load(rival, runs, evidence, known_mixes)
  proof lowest_is_enough(lowest, rival, samples_of(evidence), runs, known_mixes)
  List.filled_by(evidence.size, at => is_above(lowest, at, evidence[at], runs, known_mixes))
}

// The lowest rival of this kind that's certainly from each load.
fn lowest_by_load(
  rival: Rival,
  runs: [Run],
  evidence: [Evidence],
  known_mixes: ProofOnly<Map<Text, Mix>>,
) -> Map<Place, Rank> {
  proved require are_paired(evidence, runs, known_mixes)
  claim are_lowest(result, rival, samples_of(evidence), evidence.size, runs, known_mixes)

  var lowest = Map<Place, Rank>()
  for sample, item in evidence {
    invariant are_lowest(lowest, rival, samples_of(evidence), sample, runs, known_mixes)

    proof certain_load_is_right(item, runs, known_mixes)
    place = item.origin.certain_load() else continue
    figure = figure_as(rival, item.sample.cubes, runs[place.run].mix.final) else continue
    if lowest.get(place) is some(other) and other.figure <= figure { continue }
    lowest[place] = Rank { figure, sample }
  }

  lowest
}

fn figure_as(rival: Rival, cubes: [Cube], final: FinalTest) -> Mpa? {
  claim (result is not none) == is_rival(rival, cubes, final)
  claim if result is some(figure) { figure.units == strength.figure_of(cubes, final) }

  outcome = strength.outcome(cubes, final)
  match rival {
    :result => outcome.result()
    :failure => if outcome.is_failure() { outcome.figure() } else { none }
  }
}

// Whether the sample's result ranks above the lowest of some load that it could be from.
fn is_above(
  lowest: Map<Place, Rank>,
  sample: Size,
  item: Evidence,
  runs: [Run],
  known_mixes: ProofOnly<Map<Text, Mix>>,
) -> Bool {
  proved require is_paired(item, runs, known_mixes)
  claim result == any place: Place {
    lowest.get(place) is some(other)
      and ranks_above(
        item.sample, sample, other.figure.units, other.sample, place, runs, known_mixes,
      )
  }

  item.origin.candidates.any(entry => entry.loads.any(load => {
    lowest.get(Place { run: entry.run, load }) is some(other)
      and item.outcome(runs[entry.run].mix).result() is some(figure)
      and other < Rank { figure, sample }
  }))
}

pub spec fn is_spare(samples: [Sample], at: Int, runs: [Run], known_mixes: Map<Text, Mix>) -> Bool {
  is_undercut_by(:result, samples, at, runs, known_mixes)
}

pub spec fn is_undercut(
  samples: [Sample],
  at: Int,
  runs: [Run],
  known_mixes: Map<Text, Mix>,
) -> Bool {
  is_spare(samples, at, runs, known_mixes)
    or is_undercut_by(:failure, samples, at, runs, known_mixes)
}

// The result could be from a load that a rival is certainly from, and that rival is lower, or equal
// and listed earlier.
spec fn is_undercut_by(
  rival: Rival,
  samples: [Sample],
  at: Int,
  runs: [Run],
  known_mixes: Map<Text, Mix>,
) -> Bool {
  opaque

  sample = samples.get(at) else return false
  any other in 0..samples.size {
    any place: Place {
      rival_at(place, rival, samples[other], runs, known_mixes) is some(figure)
        and ranks_above(sample, at, figure, other, place, runs, known_mixes)
    }
  }
}

// The sample's figure, if it's a rival of this kind that's certainly from that load.
spec fn rival_at(
  place: Place,
  rival: Rival,
  sample: Sample,
  runs: [Run],
  known_mixes: Map<Text, Mix>,
) -> Int? {
  final = (try runs.get(place.run)).mix.final
  if is_certainly_from(sample, place, runs, known_mixes) and is_rival(rival, sample.cubes, final) {
    strength.figure_of(sample.cubes, final)
  } else {
    none
  }
}

// The sample could be from that load, with a result that's over the other's figure, or equal and
// listed later.
spec fn ranks_above(
  sample: Sample,
  at: Int,
  figure: Int,
  other: Int,
  place: Place,
  runs: [Run],
  known_mixes: Map<Text, Mix>,
) -> Bool {
  final = runs.get(place.run)?.mix.final else return false
  own = strength.final_value(sample.cubes, final)
  could_be_load(sample, runs, known_mixes, place.run, place.load)
    and strength.is_complete(sample.cubes, final)
    and (own > figure or (own == figure and at > other))
}

spec fn is_rival(rival: Rival, cubes: [Cube], final: FinalTest) -> Bool {
  match rival {
    :result => strength.is_complete(cubes, final)
    :failure => strength.is_weak(cubes, final)
  }
}

// A sample has a certain load just when its whole label fits that load alone.
pub proof fn certain_load_is_right(item: Evidence, runs: [Run], known_mixes: Map<Text, Mix>) {
  require is_paired(item, runs, known_mixes), are_listed_once(item.origin.candidates)
  claim every place: Place {
    (item.origin.certain_load() == place)
      == is_certainly_from(item.sample, place, runs, known_mixes)
  }

  claim if item.origin.certain_load() is some(place) { place.run < runs.size }

  one_candidate_is_certain(item, runs, known_mixes)
}

// The whole label fits that load alone.
spec fn is_certainly_from(
  sample: Sample,
  place: Place,
  runs: [Run],
  known_mixes: Map<Text, Mix>,
) -> Bool {
  opaque

  fits_the_log(sample.label, runs) and every other: Place {
    could_be_load(sample, runs, known_mixes, other.run, other.load) == (other == place)
  }
}
