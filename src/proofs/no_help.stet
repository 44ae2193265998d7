// A sample that has no result or a spare one, or whose label fits no load, can't clear a run's
// consecutive results.
part of consecutive

pub proof fn extra_sample_clears_nothing(
  runs: [Run],
  before: [Sample],
  extra: Sample,
  after: [Sample],
  known_mixes: Map<Text, Mix>,
  run: Int,
) {
  require 0 <= run < runs.size, before.size + after.size < 1 << 48
  require not fits_the_log(extra.label, runs)
    or not strength.is_complete(extra.cubes, runs[run].mix.final)
    or is_spare(before + [extra] + after, before.size, runs, known_mixes)
  claim if is_in_weak_group(runs, before + after, known_mixes, run) {
    is_in_weak_group(runs, before + [extra] + after, known_mixes, run)
  }

  claim if has_too_few_results(runs, before + after, known_mixes, run) {
    has_too_few_results(runs, before + [extra] + after, known_mixes, run)
  }

  prove every group: Group {
    if is_weak_group(group, runs, before + after, known_mixes)
        and group.first.run <= run <= group.last.run {
      is_in_weak_group(runs, before + [extra] + after, known_mixes, run)
    }
  } by {
    group_stays_weak(group, runs, before, extra, after, known_mixes, run)
  }

  no_more_results(before.size + after.size, runs, before, extra, after, known_mixes, runs[run].mix)
}

proof fn no_more_results(
  size: Int,
  runs: [Run],
  before: [Sample],
  extra: Sample,
  after: [Sample],
  known_mixes: Map<Text, Mix>,
  mix: Mix,
) {
  spec all = before + [extra] + after

  require 0 <= size <= before.size + after.size
  require not is_sure_result(extra, mix, runs, known_mixes)
    or is_spare(all, before.size, runs, known_mixes)
  decreases size

  claim results_among(if size < before.size { size } else { size + 1 }, all, mix, runs, known_mixes)
    <= results_among(size, before + after, mix, runs, known_mixes)

  if size == 0 { return }
  no_more_results(size - 1, runs, before, extra, after, known_mixes, mix)
  spares.spare_stays_spare(before, extra, after, size - 1, runs, known_mixes)
}

proof fn group_stays_weak(
  group: Group,
  runs: [Run],
  before: [Sample],
  extra: Sample,
  after: [Sample],
  known_mixes: Map<Text, Mix>,
  run: Int,
) {
  require 0 <= run < runs.size, before.size + after.size < 1 << 48
  require not fits_the_log(extra.label, runs)
    or not strength.is_complete(extra.cubes, runs[run].mix.final)
    or is_spare(before + [extra] + after, before.size, runs, known_mixes)
  require is_weak_group(group, runs, before + after, known_mixes),
    group.first.run <= run <= group.last.run
  claim is_in_weak_group(runs, before + [extra] + after, known_mixes, run)

  fewer = before + after
  all = before + [extra] + after
  mix = runs[run].mix
  prove identical(runs[group.first.run].mix, mix)
  moved = Group { ..group, samples: group.samples.map(at => shifted(at, before.size)) }
  prove every at in group.samples {
    at < fewer.size
      and moved.samples.has(shifted(at, before.size))
      and identical(all[shifted(at, before.size)], fewer[at])
  }

  prove moved.samples.all_distinct(at => at)
  prove moved.samples.sum(at => figure_of(all, at, mix))
    == group.samples.sum(at => figure_of(fewer, at, mix))
  prove every at in 0..all.size {
    if strength.is_complete(all[at].cubes, mix.final)
        and must_be_inside(moved, all, at, runs, known_mixes) {
      moved.samples.has(at)
    }
  } by {
    was = if at < before.size { at } else { at - 1 }
    prove at != before.size and identical(all[at], fewer[was])
    spares.spare_stays_spare(before, extra, after, was, runs, known_mixes)
    prove group.samples.has(was)
  }

  prove is_weak_group(moved, runs, all, known_mixes)
}

// A sample's position, once another has been put in at `gap`.
spec fn shifted(at: Size, gap: Int) -> Size {
  if at < gap or at >= 1 << 48 { at } else { at + 1 }
}
