// Applies each mix's rule for consecutive results to its runs.
part proofs/entries, proofs/verdicts

import ./evidence { Evidence, is_paired }
import ./groups { Entry, Group, Place }
import ./lab { Sample }
import ./mixes { Consecutive, Mix }
import ./pairing { could_be_from, could_be_load, fits_the_log }
import ./runs { Run, are_in_order }
import ./strength

// A run has `too_few` results if its mix can't fill a group yet, and a result that could be the
// run's is under the mean that the group will need.
pub type Verdict = clear | weak(Group) | too_few(results: Size)

// Returns a verdict for each run.
pub fn verdicts(runs: [Run], evidence: [Evidence]) -> List<Verdict> {
  proved require are_in_order(runs) and every item in evidence { is_paired(item, runs) }
  claim result.size == runs.size
  claim every run in 0..runs.size { is_right(result[run], runs, samples_of(evidence), run) }

  var found = List.filled(runs.size, Verdict.clear), start = 0
  while start < runs.size {
    invariant every run in start..runs.size { found[run] is :clear }

    mix = runs[start].mix
    end = end_of_mix(runs, start)
    if mix.consecutive is some(rule) {
      entries = entries_of(mix, start, end, evidence, proof_only(runs))
      apply(rule, entries, edit found)
      proof entries_give_the_verdicts(entries, rule, mix, start, end, runs, samples_of(evidence))
    } else {
      proof no_rule_is_clear(mix, start, end, runs, samples_of(evidence))
    }

    start = end
  }

  found
}

fn end_of_mix(runs: [Run], start: Int) -> Int {
  proved require are_in_order(runs) and 0 <= start < runs.size and is_boundary(runs, start)
  claim start < result <= runs.size and is_boundary(runs, result)
  claim is_whole_mix(runs, runs[start].mix, start, result)

  proof mixes_are_together(runs)
  var end = start + 1
  while end < runs.size and runs[end].mix.name.key == runs[start].mix.name.key { end += 1 }
  end
}

// The final results that could belong to the mix whose runs are `start..end`.
fn entries_of(
  mix: Mix,
  start: Int,
  end: Int,
  evidence: [Evidence],
  runs: ProofOnly<[Run]>,
) -> List<Entry> {
  proved require is_whole_mix(runs, mix, start, end)
    and every item in evidence { is_paired(item, runs) }
  claim are_entries(result, mix, runs, samples_of(evidence))

  var entries = List<Entry>()
  for sample, item in evidence {
    invariant are_entries(entries, mix, runs, samples_of(evidence)[..sample])

    if entry_for(sample, item, mix, start, end, runs) is some(entry) { entries.push(entry) }
  }

  entries
}

fn entry_for(
  sample: Size,
  item: Evidence,
  mix: Mix,
  start: Int,
  end: Int,
  runs: ProofOnly<[Run]>,
) -> Entry? {
  proved require is_whole_mix(runs, mix, start, end) and is_paired(item, runs)
  claim if result is some(entry) {
    entry.sample == sample and stands_for(entry, item.sample, mix, runs)
  }

  claim (result is not none) == could_be_result(item.sample, mix, runs)

  candidates = item.origin.candidates.filter(entry => start <= entry.run < end)
  if candidates.is_empty() { return none }
  found = Entry {
    sample,
    result: try strength.final_result(item.sample.cubes, mix.final),
    places: candidates.flat_map(entry => entry.loads.map(load => Place { run: entry.run, load })),
    is_surely_here: candidates.size == item.origin.candidates.size
      and not item.origin.is_contradicted,
  }

  proof candidates_make_an_entry(found, item, candidates, mix, start, end, runs)
  found
}

fn apply(rule: Consecutive, entries: [Entry], edit verdicts: [Verdict]) {
  proved require entries.all_distinct(entry => entry.sample)
  claim every run in 0..verdicts.size {
    if follows(:clear, entries, rule, run) {
      verdicts[run] == (old verdicts)[run]
    } else {
      follows(verdicts[run], entries, rule, run)
    }
  }

  mark_too_few(rule, entries, edit verdicts)
  weak = groups.weak_groups(entries, rule)
  mark_weak(weak, edit verdicts)
}

fn mark_too_few(rule: Consecutive, entries: [Entry], edit verdicts: [Verdict]) {
  claim every run in 0..verdicts.size {
    if lacks_entries(entries, rule, run) {
      verdicts[run] is :too_few(results) and results == entries.count(entry => entry.is_surely_here)
    } else {
      verdicts[run] == (old verdicts)[run]
    }
  }

  results = entries.count(entry => entry.is_surely_here)
  if results >= rule.size { return }
  for at, entry in entries {
    if entry.result >= rule.min_mean { continue }
    for done, place in entry.places {
      invariant every run in 0..verdicts.size {
        verdicts[run]
          == if is_low_at(entries[..at], rule, run)
              or any other in entry.places[..done] { other.run == run } {
                :too_few(results)
              } else {
                (old verdicts)[run]
              }
      }

      verdicts[place.run] = :too_few(results)
    }
  }
}

// Where groups overlap, a run is given the first.
fn mark_weak(weak: [Group], edit verdicts: [Verdict]) {
  proved require groups.are_advancing(weak)
  claim every run in 0..verdicts.size {
    if groups.is_spanned(weak, run, run) {
      names_one_of(verdicts[run], weak, run)
    } else {
      verdicts[run] == (old verdicts)[run]
    }
  }

  var next_run = 0
  for at, group in weak {
    invariant next_run == if at == 0 { 0 } else { weak[at - 1].last.run + 1 }

    from = max(group.first.run, next_run)
    for run in from..group.last.run + 1 { verdicts[run] = :weak(group) }

    next_run = group.last.run + 1
  }
}

// A run is given a weak group that it's in, if there's any. Otherwise it has too few results or is
// clear.
pub spec fn is_right(verdict: Verdict, runs: [Run], samples: [Sample], run: Int) -> Bool {
  opaque

  match verdict {
    :weak(group) => is_weak_group(group, runs, samples) and group.first.run <= run <= group.last.run
    :too_few(_) =>
      not is_in_weak_group(runs, samples, run) and has_too_few_results(runs, samples, run)
    :clear =>
      not is_in_weak_group(runs, samples, run) and not has_too_few_results(runs, samples, run)
  }
}

pub spec fn is_in_weak_group(runs: [Run], samples: [Sample], run: Int) -> Bool {
  opaque
  any group: Group {
    is_weak_group(group, runs, samples) and group.first.run <= run <= group.last.run
  }
}

// Some reading of the labels makes these samples consecutive results of one mix, from the group's
// first load to its last, and their mean is under the mix's minimum.
pub spec fn is_weak_group(group: Group, runs: [Run], samples: [Sample]) -> Bool {
  opaque

  mix = runs.get(group.first.run)?.mix else return false
  rule = mix.consecutive else return false
  members = group.samples

  // It has the rule's number of different final results, each of which could be from within it, and
  // two of which could be its ends. It leaves out no result that has to lie between those.
  group.first <= group.last
    and group.last.run < runs.size
    and (every run in group.first.run..group.last.run + 1 { runs[run].mix == mix })
    and members.size == rule.size
    and members.all_distinct(at => at)
    and (every at in members {
      at < samples.size
        and strength.is_complete(samples[at].cubes, mix.final)
        and any place: Place {
          group.first <= place <= group.last and could_be_at(samples, at, runs, place)
        }
    })
    and (any head in members {
      any tail in members {
        head != tail
          and could_be_at(samples, head, runs, group.first)
          and could_be_at(samples, tail, runs, group.last)
      }
    })
    and (every at in 0..samples.size {
      if strength.is_complete(samples[at].cubes, mix.final)
          and must_be_inside(group, samples, at, runs) {
        members.has(at)
      }
    })
    and group.mean.units == members.sum(at => result_of(samples, at, mix)) / rule.size
    and group.mean < rule.min_mean
}

spec fn could_be_at(samples: [Sample], at: Int, runs: [Run], place: Place) -> Bool {
  samples.get(at) is some(sample) and could_be_load(sample.label, runs, place.run, place.load)
}

// The label fits the log, and only loads between the group's first and its last.
spec fn must_be_inside(group: Group, samples: [Sample], at: Int, runs: [Run]) -> Bool {
  samples.get(at) is some(sample) and fits_the_log(sample.label, runs) and every place: Place {
    if could_be_at(samples, at, runs, place) { group.first < place < group.last }
  }
}

spec fn result_of(samples: [Sample], at: Int, mix: Mix) -> Int {
  if samples.get(at) is some(sample) { strength.final_mean(sample.cubes, mix.final) } else { 0 }
}

// The mix can't fill a group yet, and a result that could be the run's is under the group's mean.
pub spec fn has_too_few_results(runs: [Run], samples: [Sample], run: Int) -> Bool {
  opaque

  mix = runs.get(run)?.mix else return false
  rule = mix.consecutive else return false
  samples.count(sample => is_sure_result(sample, mix, runs)) < rule.size and any sample in samples {
    could_be_from(sample.label, runs, run)
      and strength.is_complete(sample.cubes, mix.final)
      and strength.final_mean(sample.cubes, mix.final) < rule.min_mean.units
  }
}

pub spec fn samples_of(evidence: [Evidence]) -> [Sample] { evidence.map(item => item.sample) }

// The label fits the log, and only loads of this mix.
spec fn is_surely_of(sample: Sample, mix: Mix, runs: [Run]) -> Bool {
  fits_the_log(sample.label, runs) and every run in 0..runs.size {
    if could_be_from(sample.label, runs, run) { runs[run].mix == mix }
  }
}

// The sample has a final result by this mix's rules, and could be from one of its runs.
spec fn could_be_result(sample: Sample, mix: Mix, runs: [Run]) -> Bool {
  strength.is_complete(sample.cubes, mix.final) and any run in 0..runs.size {
    could_be_from(sample.label, runs, run) and runs[run].mix == mix
  }
}

spec fn is_sure_result(sample: Sample, mix: Mix, runs: [Run]) -> Bool {
  opaque
  could_be_result(sample, mix, runs) and is_surely_of(sample, mix, runs)
}
