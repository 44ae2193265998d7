// A truck's second sample says nothing new of the mix if it's no weaker than the first.
import ./evidence { Evidence, could_be_load }
import ./groups { Place }
import ./lab { Sample }
import ./mixes { Mix, Mpa }
import ./pairing { Origin, fits_the_log }
import ./runs { Run }
import ./strength

// Of two equal results, the one that's listed first ranks as the lower.
data Rank { result: Mpa, sample: Size }

Rank is Ordered

// For each sample, whether it has a spare result.
pub fn find(runs: [Run], evidence: [Evidence]) -> List<Bool> {
  lowest = lowest_by_load(runs, evidence)
  List.filled_by(evidence.size, at => is_above(lowest, at, evidence[at], runs))
}

// The lowest result that's certainly from each load.
fn lowest_by_load(runs: [Run], evidence: [Evidence]) -> Map<Place, Rank> {
  var lowest = Map<Place, Rank>()
  for sample, item in evidence {
    place = certain_load(item.origin) else continue
    result = strength.final_result(item.sample.cubes, runs[place.run].mix.final) else continue
    if lowest.get(place) is some(other) and other.result <= result { continue }
    lowest[place] = Rank { result, sample }
  }

  lowest
}

fn certain_load(origin: Origin) -> Place? {
  run = try origin.certain_run()
  [load] = origin.candidates[0].loads else return none
  Place { run, load }
}

// Whether the sample's result ranks above the lowest of some load that it could be from.
fn is_above(lowest: Map<Place, Rank>, sample: Size, item: Evidence, runs: [Run]) -> Bool {
  item.origin.candidates.any(entry => entry.loads.any(load => {
    lowest.get(Place { run: entry.run, load }) is some(other)
      and strength.final_result(item.sample.cubes, runs[entry.run].mix.final) is some(result)
      and other < Rank { result, sample }
  }))
}

// The result could be from a load that another result is certainly from, and that other is lower,
// or equal and listed earlier.
pub spec fn is_spare(samples: [Sample], at: Int, runs: [Run], known_mixes: Map<Text, Mix>) -> Bool {
  opaque

  sample = samples.get(at) else return false
  any other in 0..samples.size {
    any place: Place {
      runs.get(place.run) is some(run)
        and could_be_load(sample, runs, known_mixes, place.run, place.load)
        and is_certainly_from(samples[other], place, runs, known_mixes)
        and strength.is_complete(sample.cubes, run.mix.final)
        and strength.is_complete(samples[other].cubes, run.mix.final)
        and (strength.figure_of(samples[other].cubes, run.mix.final), other)
          < (strength.figure_of(sample.cubes, run.mix.final), at)
    }
  }
}

// The whole label fits that load alone.
spec fn is_certainly_from(
  sample: Sample,
  place: Place,
  runs: [Run],
  known_mixes: Map<Text, Mix>,
) -> Bool {
  opaque

  fits_the_log(sample.label, runs) and every other: Place {
    could_be_load(sample, runs, known_mixes, other.run, other.load) == (other == place)
  }
}
