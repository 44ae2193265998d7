// A sample that has no result, or whose label fits no load, can't clear a run's consecutive
// results.
part of consecutive

pub proof fn extra_sample_clears_nothing(
  runs: [Run],
  before: [Sample],
  extra: Sample,
  after: [Sample],
  known_mixes: Map<Text, Mix>,
  run: Int,
) {
  require 0 <= run < runs.size, before.size + after.size < 1 << 48
  require not fits_the_log(extra.label, runs)
    or not strength.is_complete(extra.cubes, runs[run].mix.final)
  claim if is_in_weak_group(runs, before + after, known_mixes, run) {
    is_in_weak_group(runs, before + [extra] + after, known_mixes, run)
  }

  claim if has_too_few_results(runs, before + after, known_mixes, run) {
    has_too_few_results(runs, before + [extra] + after, known_mixes, run)
  }

  prove every group: Group {
    if is_weak_group(group, runs, before + after, known_mixes)
        and group.first.run <= run <= group.last.run {
      is_in_weak_group(runs, before + [extra] + after, known_mixes, run)
    }
  } by {
    group_stays_weak(group, runs, before, extra, after, known_mixes, run)
  }
}

proof fn group_stays_weak(
  group: Group,
  runs: [Run],
  before: [Sample],
  extra: Sample,
  after: [Sample],
  known_mixes: Map<Text, Mix>,
  run: Int,
) {
  require 0 <= run < runs.size, before.size + after.size < 1 << 48
  require not fits_the_log(extra.label, runs)
    or not strength.is_complete(extra.cubes, runs[run].mix.final)
  require is_weak_group(group, runs, before + after, known_mixes),
    group.first.run <= run <= group.last.run
  claim is_in_weak_group(runs, before + [extra] + after, known_mixes, run)

  fewer = before + after
  all = before + [extra] + after
  mix = runs[run].mix
  prove identical(runs[group.first.run].mix, mix)
  moved = Group { ..group, samples: group.samples.map(at => shifted(at, before.size)) }
  prove every at in group.samples {
    at < fewer.size
      and moved.samples.has(shifted(at, before.size))
      and identical(all[shifted(at, before.size)], fewer[at])
  }

  prove moved.samples.all_distinct(at => at)
  prove moved.samples.sum(at => result_of(all, at, mix))
    == group.samples.sum(at => result_of(fewer, at, mix))
  prove every at in 0..all.size {
    if strength.is_complete(all[at].cubes, mix.final)
        and must_be_inside(moved, all, at, runs, known_mixes) {
      moved.samples.has(at)
    }
  } by {
    was = if at < before.size { at } else { at - 1 }
    prove at != before.size and identical(all[at], fewer[was])
    prove group.samples.has(was)
  }

  prove is_weak_group(moved, runs, all, known_mixes)
}

// A sample's position, once another has been put in at `gap`.
spec fn shifted(at: Size, gap: Int) -> Size {
  if at < gap or at >= 1 << 48 { at } else { at + 1 }
}
