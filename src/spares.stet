// A truck's second sample says nothing new of the mix if it's no weaker than the first.
import ./evidence { Evidence, could_be_load }
import ./groups { Place }
import ./lab { Sample }
import ./mixes { FinalTest, Mix, Mpa }
import ./pairing { Origin, fits_the_log }
import ./runs { Run }
import ./strength { Cube }

// What may be lower than a result from the same load.
pub type Rival = result | failure

// Groups are tried without a result that `is_optional`. One that `is_spare` is optional, and also
// doesn't count towards its mix having enough results.
pub data Standing { is_spare: Bool, is_optional: Bool }

// Of two equal figures, the one that's listed first ranks as the lower.
data Rank { figure: Mpa, sample: Size }

Rank is Ordered

// Returns each sample's standing. A failure with no result makes no result spare. But it does make
// one optional, or its missing cube could keep it out of a weak group.
pub fn standings(runs: [Run], evidence: [Evidence]) -> List<Standing> {
  results = lowest_by_load(:result, runs, evidence)
  failures = lowest_by_load(:failure, runs, evidence)
  List.filled_by(evidence.size, at => {
    is_spare = is_above(results, at, evidence[at], runs)
    Standing { is_spare, is_optional: is_spare or is_above(failures, at, evidence[at], runs) }
  })
}

// The lowest rival of this kind that's certainly from each load.
fn lowest_by_load(rival: Rival, runs: [Run], evidence: [Evidence]) -> Map<Place, Rank> {
  var lowest = Map<Place, Rank>()
  for sample, item in evidence {
    place = certain_load(item.origin) else continue
    figure = figure_as(rival, item.sample.cubes, runs[place.run].mix.final) else continue
    if lowest.get(place) is some(other) and other.figure <= figure { continue }
    lowest[place] = Rank { figure, sample }
  }

  lowest
}

fn figure_as(rival: Rival, cubes: [Cube], final: FinalTest) -> Mpa? {
  match rival {
    :result => strength.final_result(cubes, final)
    :failure if strength.outcome(cubes, final) is :failed => strength.figure(cubes, final)
    :failure => none
  }
}

fn certain_load(origin: Origin) -> Place? {
  run = try origin.certain_run()
  [load] = origin.candidates[0].loads else return none
  Place { run, load }
}

// Whether the sample's result ranks above the lowest of some load that it could be from.
fn is_above(lowest: Map<Place, Rank>, sample: Size, item: Evidence, runs: [Run]) -> Bool {
  item.origin.candidates.any(entry => entry.loads.any(load => {
    lowest.get(Place { run: entry.run, load }) is some(other)
      and strength.final_result(item.sample.cubes, runs[entry.run].mix.final) is some(figure)
      and other < Rank { figure, sample }
  }))
}

pub spec fn is_spare(samples: [Sample], at: Int, runs: [Run], known_mixes: Map<Text, Mix>) -> Bool {
  is_undercut(:result, samples, at, runs, known_mixes)
}

pub spec fn is_optional(
  samples: [Sample],
  at: Int,
  runs: [Run],
  known_mixes: Map<Text, Mix>,
) -> Bool {
  is_spare(samples, at, runs, known_mixes) or is_undercut(:failure, samples, at, runs, known_mixes)
}

// The result could be from a load that a rival is certainly from, and that rival is lower, or equal
// and listed earlier.
spec fn is_undercut(
  rival: Rival,
  samples: [Sample],
  at: Int,
  runs: [Run],
  known_mixes: Map<Text, Mix>,
) -> Bool {
  opaque

  sample = samples.get(at) else return false
  any other in 0..samples.size {
    any place: Place {
      runs.get(place.run) is some(run)
        and could_be_load(sample, runs, known_mixes, place.run, place.load)
        and is_certainly_from(samples[other], place, runs, known_mixes)
        and strength.is_complete(sample.cubes, run.mix.final)
        and is_rival(rival, samples[other].cubes, run.mix.final)
        and (strength.figure_of(samples[other].cubes, run.mix.final), other)
          < (strength.figure_of(sample.cubes, run.mix.final), at)
    }
  }
}

spec fn is_rival(rival: Rival, cubes: [Cube], final: FinalTest) -> Bool {
  match rival {
    :result => strength.is_complete(cubes, final)
    :failure => strength.is_weak(cubes, final)
  }
}

// The whole label fits that load alone.
spec fn is_certainly_from(
  sample: Sample,
  place: Place,
  runs: [Run],
  known_mixes: Map<Text, Mix>,
) -> Bool {
  opaque

  fits_the_log(sample.label, runs) and every other: Place {
    could_be_load(sample, runs, known_mixes, other.run, other.load) == (other == place)
  }
}
