// Applies each mix's rule for consecutive results to its runs.
part proofs/entries, proofs/verdicts, proofs/no_help

import ./evidence { Evidence, a_run_is_its_loads, could_be_from, could_be_load, is_paired }
import ./groups { Entry, Group, Standing }
import ./lab { Sample }
import ./mixes { Consecutive, Mix }
import ./pairing { are_listed_once, fits_the_log }
import ./runs { Place, Run, are_in_order }
import ./spares { Rival, are_undercuts, is_spare, is_undercut }
import ./strength

// A run has `too_few` results if its mix can't fill a group yet, and a result that could be the
// run's is under the mean that the group will need.
pub type Verdict = clear | weak(Group) | too_few(results: Size)

// Returns a verdict for each run.
pub fn verdicts(
  runs: [Run],
  evidence: [Evidence],
  known_mixes: ProofOnly<Map<Text, Mix>>,
) -> List<Verdict> {
  proved require are_in_order(runs)
    and every item in evidence { is_paired(item, runs, known_mixes) }
  proved require every item in evidence { are_listed_once(item.origin.candidates) }
  claim result.size == runs.size
  claim every run in 0..runs.size {
    is_right(result[run], runs, samples_of(evidence), known_mixes, run)
  }

  undercuts = spares.undercuts(runs, evidence, known_mixes)
  var found = List.filled(runs.size, Verdict.clear), start = 0
  while start < runs.size {
    invariant every run in start..runs.size { found[run] is :clear }

    mix = runs[start].mix
    end = end_of_mix(runs, start)
    if mix.consecutive is some(rule) {
      entries = entries_of(mix, start, end, evidence, undercuts, proof_only(runs), known_mixes)
      apply(rule, entries, edit found)
      proof entries_give_the_verdicts(
        entries,
        rule,
        mix,
        start,
        end,
        runs,
        samples_of(evidence),
        known_mixes,
      )
    } else {
      proof no_rule_is_clear(mix, start, end, runs, samples_of(evidence), known_mixes)
    }

    start = end
  }

  found
}

fn end_of_mix(runs: [Run], start: Int) -> Int {
  proved require are_in_order(runs) and 0 <= start < runs.size and is_boundary(runs, start)
  claim start < result <= runs.size and is_boundary(runs, result)
  claim is_whole_mix(runs, runs[start].mix, start, result)

  proof mixes_are_together(runs)
  var end = start + 1
  while end < runs.size and runs[end].mix.name.key == runs[start].mix.name.key { end += 1 }
  end
}

// The results, and the failed or late samples without one, that could belong to the mix whose runs
// are `start..end`.
fn entries_of(
  mix: Mix,
  start: Int,
  end: Int,
  evidence: [Evidence],
  undercuts: [Rival?],
  runs: ProofOnly<[Run]>,
  known_mixes: ProofOnly<Map<Text, Mix>>,
) -> List<Entry> {
  proved require is_whole_mix(runs, mix, start, end)
    and every item in evidence { is_paired(item, runs, known_mixes) }
  proved require are_undercuts(undercuts, samples_of(evidence), runs, known_mixes)
  claim are_entries(result, mix, runs, samples_of(evidence), known_mixes)

  var entries = List<Entry>()
  for sample, item in evidence {
    invariant are_entries_among(sample, entries, mix, runs, samples_of(evidence), known_mixes)

    if entry_for(sample, item, undercuts[sample], mix, start, end, runs, known_mixes)
        is some(entry) {
      entries.push(entry)
    }
  }

  entries
}

fn entry_for(
  sample: Size,
  item: Evidence,
  undercut_by: Rival?,
  mix: Mix,
  start: Int,
  end: Int,
  runs: ProofOnly<[Run]>,
  known_mixes: ProofOnly<Map<Text, Mix>>,
) -> Entry? {
  proved require is_whole_mix(runs, mix, start, end) and is_paired(item, runs, known_mixes)
  claim if result is some(entry) {
    entry.sample == sample and stands_for(entry, item.sample, undercut_by, mix, runs, known_mixes)
  }

  claim (result is not none) == could_stand_in_group(item.sample, mix, runs, known_mixes)

  candidates = item.origin.candidates.filter(entry => start <= entry.run < end)
  if candidates.is_empty() { return none }
  outcome = item.outcome(mix)
  is_surely_of_mix =
    candidates.size == item.origin.candidates.size and not item.origin.is_contradicted
  found = Entry {
    sample,
    figure: try outcome.figure(),
    places: candidates.flat_map(entry => entry.loads.map(load => Place { run: entry.run, load })),
    standing: standing_for(outcome.result() is not none, is_surely_of_mix, undercut_by),
  }

  proof candidates_make_an_entry(
    found, item, undercut_by, candidates, mix, start, end, runs, known_mixes,
  )
  found
}

table standing_for(has_result: Bool, is_surely_of_mix: Bool, undercut_by: Rival?) -> Standing {
  false | _     | _              => :stand_in
  true  | false | _              => :perhaps_elsewhere
  true  | true  | some(:result)  => :spare
  true  | true  | some(:failure) => :above_a_failure
  true  | true  | none           => :firm
}

fn apply(rule: Consecutive, entries: [Entry], edit verdicts: [Verdict]) {
  proved require entries.all_distinct(entry => entry.sample)
  claim every run in 0..verdicts.size {
    if follows(:clear, entries, rule, run) {
      verdicts[run] == (old verdicts)[run]
    } else {
      follows(verdicts[run], entries, rule, run)
    }
  }

  mark_too_few(rule, entries, edit verdicts)
  weak = groups.weak_groups(entries, rule)
  mark_weak(weak, edit verdicts)
}

fn mark_too_few(rule: Consecutive, entries: [Entry], edit verdicts: [Verdict]) {
  claim every run in 0..verdicts.size {
    if lacks_entries(entries, rule, run) {
      verdicts[run] is :too_few(results)
        and results == entries.count(entry => entry.standing.is_counted)
    } else {
      verdicts[run] == (old verdicts)[run]
    }
  }

  results = entries.count(entry => entry.standing.is_counted)
  if results >= rule.size { return }
  for at, entry in entries {
    if entry.standing is :stand_in or entry.figure >= rule.min_mean { continue }
    for done, place in entry.places {
      invariant every run in 0..verdicts.size {
        verdicts[run]
          == if is_low_at(entries[..at], rule, run)
              or any other in entry.places[..done] { other.run == run } {
                :too_few(results)
              } else {
                (old verdicts)[run]
              }
      }

      verdicts[place.run] = :too_few(results)
    }
  }
}

// Where groups overlap, a run is given the first.
fn mark_weak(weak: [Group], edit verdicts: [Verdict]) {
  proved require groups.are_advancing(weak)
  claim every run in 0..verdicts.size {
    if groups.is_spanned(weak, run, run) {
      names_one_of(verdicts[run], weak, run)
    } else {
      verdicts[run] == (old verdicts)[run]
    }
  }

  var next_run = 0
  for at, group in weak {
    invariant next_run == if at == 0 { 0 } else { weak[at - 1].last.run + 1 }

    from = max(group.first.run, next_run)
    for run in from..group.last.run + 1 { verdicts[run] = :weak(group) }

    next_run = group.last.run + 1
  }
}

// A run is given a weak group that it's in, if there's any. Otherwise it has too few results or is
// clear.
pub spec fn is_right(
  verdict: Verdict,
  runs: [Run],
  samples: [Sample],
  known_mixes: Map<Text, Mix>,
  run: Int,
) -> Bool {
  opaque

  match verdict {
    :weak(group) =>
      is_weak_group(group, runs, samples, known_mixes) and group.first.run <= run <= group.last.run
    :too_few(_) => not is_in_weak_group(runs, samples, known_mixes, run)
      and has_too_few_results(runs, samples, known_mixes, run)
    :clear => not is_in_weak_group(runs, samples, known_mixes, run)
      and not has_too_few_results(runs, samples, known_mixes, run)
  }
}

pub spec fn is_in_weak_group(
  runs: [Run],
  samples: [Sample],
  known_mixes: Map<Text, Mix>,
  run: Int,
) -> Bool {
  opaque
  any group: Group {
    is_weak_group(group, runs, samples, known_mixes) and group.first.run <= run <= group.last.run
  }
}

// Some reading of the labels makes these samples consecutive results of one mix, from the group's
// first load to its last, and their mean is under the mix's minimum.
pub spec fn is_weak_group(
  group: Group,
  runs: [Run],
  samples: [Sample],
  known_mixes: Map<Text, Mix>,
) -> Bool {
  opaque

  mix = runs.get(group.first.run)?.mix else return false
  rule = mix.consecutive else return false
  members = group.samples

  // It has the rule's number of different samples, each of which has a figure, and could be from
  // within it. Two of them could be its ends. It may leave out an undercut result, or a sample that
  // has none, but no other that has to lie between those.
  group.first <= group.last
    and group.last.run < runs.size
    and (every run in group.first.run..group.last.run + 1 { runs[run].mix == mix })
    and members.size == rule.size
    and members.all_distinct(at => at)
    and (every at in members {
      at < samples.size and strength.has_figure(samples[at].cubes, mix.final) and any place: Place {
        group.first <= place <= group.last and could_be_at(samples, at, runs, known_mixes, place)
      }
    })
    and (any head in members {
      any tail in members {
        head != tail
          and could_be_at(samples, head, runs, known_mixes, group.first)
          and could_be_at(samples, tail, runs, known_mixes, group.last)
      }
    })
    and (every at in 0..samples.size {
      if strength.is_complete(samples[at].cubes, mix.final)
          and must_be_inside(group, samples, at, runs, known_mixes) {
        members.has(at)
      }
    })
    and group.mean.units == members.sum(at => figure_of(samples, at, mix)) / rule.size
    and group.mean < rule.min_mean
}

spec fn could_be_at(
  samples: [Sample],
  at: Int,
  runs: [Run],
  known_mixes: Map<Text, Mix>,
  place: Place,
) -> Bool {
  samples.get(at) is some(sample)
    and could_be_load(sample, runs, known_mixes, place.run, place.load)
}

// The result isn't undercut. Its label fits the log, and only loads between the group's first and
// its last.
spec fn must_be_inside(
  group: Group,
  samples: [Sample],
  at: Int,
  runs: [Run],
  known_mixes: Map<Text, Mix>,
) -> Bool {
  samples.get(at) is some(sample)
    and not is_undercut(samples, at, runs, known_mixes)
    and fits_the_log(sample.label, runs)
    and every place: Place {
      if could_be_at(samples, at, runs, known_mixes, place) { group.first < place < group.last }
    }
}

spec fn figure_of(samples: [Sample], at: Int, mix: Mix) -> Int {
  if samples.get(at) is some(sample) { strength.figure_of(sample.cubes, mix.final) } else { 0 }
}

// The mix can't fill a group yet, and a result that could be the run's is under the group's mean.
pub spec fn has_too_few_results(
  runs: [Run],
  samples: [Sample],
  known_mixes: Map<Text, Mix>,
  run: Int,
) -> Bool {
  opaque

  mix = runs.get(run)?.mix else return false
  rule = mix.consecutive else return false
  results_among(samples.size, samples, mix, runs, known_mixes) < rule.size
    and any sample in samples {
      could_be_from(sample, runs, known_mixes, run)
        and strength.is_complete(sample.cubes, mix.final)
        and strength.final_value(sample.cubes, mix.final) < rule.min_mean.units
    }
}

pub spec fn samples_of(evidence: [Evidence]) -> [Sample] { evidence.map(item => item.sample) }

// The label fits the log, and only loads of this mix.
spec fn is_surely_of(sample: Sample, mix: Mix, runs: [Run], known_mixes: Map<Text, Mix>) -> Bool {
  fits_the_log(sample.label, runs) and every run in 0..runs.size {
    if could_be_from(sample, runs, known_mixes, run) { runs[run].mix == mix }
  }
}

// The sample has a figure by this mix's rules, and could be from one of its runs.
spec fn could_stand_in_group(
  sample: Sample,
  mix: Mix,
  runs: [Run],
  known_mixes: Map<Text, Mix>,
) -> Bool {
  strength.has_figure(sample.cubes, mix.final) and any run in 0..runs.size {
    could_be_from(sample, runs, known_mixes, run) and runs[run].mix == mix
  }
}

spec fn is_sure_result(sample: Sample, mix: Mix, runs: [Run], known_mixes: Map<Text, Mix>) -> Bool {
  opaque
  strength.is_complete(sample.cubes, mix.final)
    and could_stand_in_group(sample, mix, runs, known_mixes)
    and is_surely_of(sample, mix, runs, known_mixes)
}

// How many of the first `size` samples count towards the mix having enough results.
spec fn results_among(
  size: Int,
  samples: [Sample],
  mix: Mix,
  runs: [Run],
  known_mixes: Map<Text, Mix>,
) -> Int {
  range_list(0, size).count(at => {
    samples.get(at) is some(sample)
      and is_sure_result(sample, mix, runs, known_mixes)
      and not is_spare(samples, at, runs, known_mixes)
  })
}
