// A mix's entries stand for just the samples that could be its results.
part of consecutive

// No mix has runs both before this position and from it on.
spec fn is_boundary(runs: [Run], at: Int) -> Bool {
  every later in 0..runs.size {
    every earlier in 0..later {
      if earlier < at <= later { runs[earlier].mix != runs[later].mix }
    }
  }
}

spec fn is_whole_mix(runs: [Run], mix: Mix, start: Int, end: Int) -> Bool {
  0 <= start < end <= runs.size
    and every run in 0..runs.size { (runs[run].mix == mix) == (start <= run < end) }
}

proof fn mixes_are_together(runs: [Run]) {
  require are_in_order(runs)
  claim every later in 0..runs.size {
    every earlier in 0..later {
      runs[earlier].mix == runs[later].mix or runs[earlier].mix.name.key < runs[later].mix.name.key
    }
  }
}

spec fn stands_for(
  entry: Entry,
  sample: Sample,
  undercut_by: Rival?,
  mix: Mix,
  runs: [Run],
  known_mixes: Map<Text, Mix>,
) -> Bool {
  opaque

  has_result = strength.is_complete(sample.cubes, mix.final)
  is_sure = has_result and is_surely_of(sample, mix, runs, known_mixes)
  could_stand_in_group(sample, mix, runs, known_mixes)
    and entry.figure.units == strength.figure_of(sample.cubes, mix.final)
    and (entry.standing is :stand_in) == not has_result
    and entry.standing.can_be_skipped == not (is_sure and undercut_by is none)
    and entry.standing.is_counted == (is_sure and undercut_by != Rival.result)
    and entry.places.size > 0
    and every place: Place {
      entry.places.has(place)
        == (place.run < runs.size
          and runs[place.run].mix == mix
          and could_be_load(sample, runs, known_mixes, place.run, place.load))
    }
}

spec fn rival_under(
  samples: [Sample],
  at: Int,
  runs: [Run],
  known_mixes: Map<Text, Mix>,
) -> Rival? {
  if is_spare(samples, at, runs, known_mixes) { return Rival.result }
  if is_undercut(samples, at, runs, known_mixes) { Rival.failure } else { none }
}

spec fn are_entries(
  entries: [Entry],
  mix: Mix,
  runs: [Run],
  samples: [Sample],
  known_mixes: Map<Text, Mix>,
) -> Bool {
  are_entries_among(samples.size, entries, mix, runs, samples, known_mixes)
}

// These are the entries for the first `size` samples.
spec fn are_entries_among(
  size: Int,
  entries: [Entry],
  mix: Mix,
  runs: [Run],
  samples: [Sample],
  known_mixes: Map<Text, Mix>,
) -> Bool {
  size <= samples.size
    and entries.all_distinct(entry => entry.sample)
    and (every entry in entries {
      entry.sample < size
        and stands_for(
          entry,
          samples[entry.sample],
          rival_under(samples, entry.sample, runs, known_mixes),
          mix,
          runs,
          known_mixes,
        )
    })
    and (every at in 0..size {
      if could_stand_in_group(samples[at], mix, runs, known_mixes) {
        any entry in entries { entry.sample == at }
      }
    })
    and entries.count(entry => entry.standing.is_counted)
      == results_among(size, samples, mix, runs, known_mixes)
}

proof fn candidates_make_an_entry(
  found: Entry,
  item: Evidence,
  undercut_by: Rival?,
  candidates: [pairing.Candidates],
  mix: Mix,
  start: Int,
  end: Int,
  runs: [Run],
  known_mixes: Map<Text, Mix>,
) {
  require is_whole_mix(runs, mix, start, end),
    is_paired(item, runs, known_mixes),
    candidates.size > 0
  require candidates == item.origin.candidates.filter(entry => start <= entry.run < end)
  require strength.has_figure(item.sample.cubes, mix.final)
  require found.figure.units == strength.figure_of(item.sample.cubes, mix.final)
  require found.places
    == candidates.flat_map(entry => entry.loads.map(load => Place { run: entry.run, load }))
  require found.standing == standing_for(
    strength.is_complete(item.sample.cubes, mix.final),
    candidates.size == item.origin.candidates.size and not item.origin.is_contradicted,
    undercut_by,
  )

  claim stands_for(found, item.sample, undercut_by, mix, runs, known_mixes)

  sample = item.sample
  prove every entry in item.origin.candidates {
    could_be_from(sample, runs, known_mixes, entry.run)
  }

  places_of_candidates(candidates)
  prove every place: Place {
    (any entry in candidates { entry.run == place.run and entry.loads.has(place.load) })
      == (start <= place.run < end
        and could_be_load(sample, runs, known_mixes, place.run, place.load))
  }
}

proof fn places_of_candidates(candidates: [pairing.Candidates]) {
  spec places =
    candidates.flat_map(entry => entry.loads.map(load => Place { run: entry.run, load }))
  claim every place: Place {
    places.has(place)
      == any entry in candidates { entry.run == place.run and entry.loads.has(place.load) }
  }
}
