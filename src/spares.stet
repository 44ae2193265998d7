// A truck's second sample says nothing new of the mix if it's no weaker than the first.
import ./evidence { could_be_load }
import ./groups { Place }
import ./lab { Sample }
import ./mixes { Mix }
import ./pairing { fits_the_log }
import ./runs { Run }
import ./strength

// The result could be from a load that another result is certainly from, and that other is lower,
// or equal and listed earlier.
pub spec fn is_spare(samples: [Sample], at: Int, runs: [Run], known_mixes: Map<Text, Mix>) -> Bool {
  opaque

  sample = samples.get(at) else return false
  any other in 0..samples.size {
    any place: Place {
      runs.get(place.run) is some(run)
        and could_be_load(sample, runs, known_mixes, place.run, place.load)
        and is_certainly_from(samples[other], place, runs, known_mixes)
        and strength.is_complete(sample.cubes, run.mix.final)
        and strength.is_complete(samples[other].cubes, run.mix.final)
        and (strength.figure_of(samples[other].cubes, run.mix.final), other)
          < (strength.figure_of(sample.cubes, run.mix.final), at)
    }
  }
}

// The whole label fits that load alone.
spec fn is_certainly_from(
  sample: Sample,
  place: Place,
  runs: [Run],
  known_mixes: Map<Text, Mix>,
) -> Bool {
  opaque

  fits_the_log(sample.label, runs) and every other: Place {
    could_be_load(sample, runs, known_mixes, other.run, other.load) == (other == place)
  }
}
