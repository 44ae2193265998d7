// What's true of a mix's entries is true of the samples that they stand for.
part of consecutive

// This is `is_right`, in terms of one mix's entries.
spec fn follows(verdict: Verdict, entries: [Entry], rule: Consecutive, run: Int) -> Bool {
  match verdict {
    :weak(group) =>
      groups.is_weak(group, entries, rule) and group.first.run <= run <= group.last.run
    :too_few(_) => not is_among_weak(entries, rule, run) and lacks_entries(entries, rule, run)
    :clear => not is_among_weak(entries, rule, run) and not lacks_entries(entries, rule, run)
  }
}

spec fn is_among_weak(entries: [Entry], rule: Consecutive, run: Int) -> Bool {
  any group: Group {
    groups.is_weak(group, entries, rule) and group.first.run <= run <= group.last.run
  }
}

spec fn lacks_entries(entries: [Entry], rule: Consecutive, run: Int) -> Bool {
  entries.count(entry => entry.standing.is_counted) < rule.size and is_low_at(entries, rule, run)
}

spec fn is_low_at(entries: [Entry], rule: Consecutive, run: Int) -> Bool {
  any entry in entries {
    entry.standing is not :stand_in
      and entry.figure < rule.min_mean
      and any place in entry.places { place.run == run }
  }
}

spec fn names_one_of(verdict: Verdict, weak: [Group], run: Int) -> Bool {
  verdict is :weak(group) and weak.has(group) and group.first.run <= run <= group.last.run
}

proof fn no_rule_is_clear(
  mix: Mix,
  start: Int,
  end: Int,
  runs: [Run],
  samples: [Sample],
  known_mixes: Map<Text, Mix>,
) {
  require is_whole_mix(runs, mix, start, end), mix.consecutive is none
  claim every run in start..end { is_right(:clear, runs, samples, known_mixes, run) }
}

proof fn entries_give_the_verdicts(
  entries: [Entry],
  rule: Consecutive,
  mix: Mix,
  start: Int,
  end: Int,
  runs: [Run],
  samples: [Sample],
  known_mixes: Map<Text, Mix>,
) {
  require is_whole_mix(runs, mix, start, end), mix.consecutive == rule
  require are_entries(entries, mix, runs, samples, known_mixes)
  claim every run in 0..runs.size { start <= run < end or follows(:clear, entries, rule, run) }
  claim every run in start..end {
    every verdict: Verdict {
      if follows(verdict, entries, rule, run) { is_right(verdict, runs, samples, known_mixes, run) }
    }
  }

  places_are_the_samples(entries, mix, start, end, runs, samples, known_mixes)
  prove every group: Group {
    if groups.is_weak(group, entries, rule) {
      start <= group.first.run
        and group.last.run < end
        and is_weak_group(group, runs, samples, known_mixes)
    }
  } by {
    weak_entries_are_weak_samples(group, entries, rule, mix, start, end, runs, samples, known_mixes)
  }

  prove every run in start..end {
    every group: Group {
      if is_weak_group(group, runs, samples, known_mixes)
          and group.first.run <= run <= group.last.run {
        groups.is_weak(group, entries, rule)
      }
    }
  } by {
    weak_samples_are_weak_entries(
      group, run, entries, rule, mix, start, end, runs, samples, known_mixes,
    )
  }

  prove every run in start..end {
    lacks_entries(entries, rule, run) == has_too_few_results(runs, samples, known_mixes, run)
  } by {
    too_few_entries_are_too_few_results(
      run, entries, rule, mix, start, end, runs, samples, known_mixes,
    )
  }
}

proof fn places_are_the_samples(
  entries: [Entry],
  mix: Mix,
  start: Int,
  end: Int,
  runs: [Run],
  samples: [Sample],
  known_mixes: Map<Text, Mix>,
) {
  require is_whole_mix(runs, mix, start, end), are_entries(entries, mix, runs, samples, known_mixes)
  claim every entry in entries {
    entry.figure.units == figure_of(samples, entry.sample, mix)
      and strength.has_figure(samples[entry.sample].cubes, mix.final)
      and (entry.standing is :stand_in)
        == not strength.is_complete(samples[entry.sample].cubes, mix.final)
      and every place: Place {
        entry.places.has(place)
          == (start <= place.run < end
            and could_be_at(samples, entry.sample, runs, known_mixes, place))
      }
  }

  claim every at in 0..samples.size {
    every place: Place {
      if start <= place.run < end
          and could_be_at(samples, at, runs, known_mixes, place)
          and strength.has_figure(samples[at].cubes, mix.final) {
        groups.could_be_at(entries, at, place)
      }
    }
  }
}

proof fn between_is_inside(
  group: Group,
  entry: Entry,
  mix: Mix,
  start: Int,
  end: Int,
  runs: [Run],
  samples: [Sample],
  known_mixes: Map<Text, Mix>,
) {
  require is_whole_mix(runs, mix, start, end), start <= group.first.run, group.last.run < end
  require entry.sample < samples.size,
    stands_for(
      entry,
      samples[entry.sample],
      rival_under(samples, entry.sample, runs, known_mixes),
      mix,
      runs,
      known_mixes,
    )
  claim groups.must_be_between(entry, group.first, group.last)
    == (entry.standing is not :stand_in
      and must_be_inside(group, samples, entry.sample, runs, known_mixes))

  a_run_is_its_loads(samples[entry.sample], runs, known_mixes)
}

proof fn weak_entries_are_weak_samples(
  group: Group,
  entries: [Entry],
  rule: Consecutive,
  mix: Mix,
  start: Int,
  end: Int,
  runs: [Run],
  samples: [Sample],
  known_mixes: Map<Text, Mix>,
) {
  require is_whole_mix(runs, mix, start, end), mix.consecutive == rule
  require are_entries(entries, mix, runs, samples, known_mixes),
    groups.is_weak(group, entries, rule)
  claim start <= group.first.run
    and group.last.run < end
    and is_weak_group(group, runs, samples, known_mixes)

  places_are_the_samples(entries, mix, start, end, runs, samples, known_mixes)

  prove every at in 0..samples.size {
    if strength.is_complete(samples[at].cubes, mix.final)
        and must_be_inside(group, samples, at, runs, known_mixes) {
      group.samples.has(at)
    }
  } by {
    a_run_is_its_loads(samples[at], runs, known_mixes)

    prove every entry in entries {
      if entry.sample == at { group.samples.has(at) }
    } by {
      between_is_inside(group, entry, mix, start, end, runs, samples, known_mixes)
    }
  }

  prove group.samples.sum(at => groups.figure_of(entries, at))
    == group.samples.sum(at => figure_of(samples, at, mix))
}

proof fn weak_samples_are_weak_entries(
  group: Group,
  run: Int,
  entries: [Entry],
  rule: Consecutive,
  mix: Mix,
  start: Int,
  end: Int,
  runs: [Run],
  samples: [Sample],
  known_mixes: Map<Text, Mix>,
) {
  require is_whole_mix(runs, mix, start, end), mix.consecutive == rule
  require are_entries(entries, mix, runs, samples, known_mixes),
    is_weak_group(group, runs, samples, known_mixes)
  require start <= run < end, group.first.run <= run <= group.last.run
  claim groups.is_weak(group, entries, rule)

  unfold is_weak_group(group, runs, samples, known_mixes)
  prove identical(runs[group.first.run].mix, mix)
  places_are_the_samples(entries, mix, start, end, runs, samples, known_mixes)

  prove every entry in entries {
    if groups.must_be_between(entry, group.first, group.last) { group.samples.has(entry.sample) }
  } by {
    between_is_inside(group, entry, mix, start, end, runs, samples, known_mixes)
  }

  prove every at in group.samples { groups.figure_of(entries, at) == figure_of(samples, at, mix) }
}

proof fn too_few_entries_are_too_few_results(
  run: Int,
  entries: [Entry],
  rule: Consecutive,
  mix: Mix,
  start: Int,
  end: Int,
  runs: [Run],
  samples: [Sample],
  known_mixes: Map<Text, Mix>,
) {
  require is_whole_mix(runs, mix, start, end), mix.consecutive == rule, start <= run < end
  require are_entries(entries, mix, runs, samples, known_mixes)
  claim lacks_entries(entries, rule, run) == has_too_few_results(runs, samples, known_mixes, run)

  prove identical(runs[run].mix, mix)

  places_are_the_samples(entries, mix, start, end, runs, samples, known_mixes)
  prove every entry in entries {
    (any place in entry.places { place.run == run })
      == could_be_from(samples[entry.sample], runs, known_mixes, run)
  } by {
    a_run_is_its_loads(samples[entry.sample], runs, known_mixes)
  }
}
