// Applies each mix's rule for consecutive results to its runs.
part proofs/entries

import ./deliveries
import ./evidence { Evidence, is_paired }
import ./groups { Entry, Group, Place }
import ./lab { Sample }
import ./mixes { Consecutive, Mix }
import ./pairing { could_be_from, could_be_load, fits_the_log }
import ./runs { Run, are_in_order }
import ./strength

// A run has `too_few` results if its mix can't fill a group yet, and a result that could be the
// run's is under the mean that the group will need.
pub type Verdict = clear | weak(Group) | too_few(results: Size)

// Returns a verdict for each run.
pub fn verdicts(runs: [Run], evidence: [Evidence]) -> List<Verdict> {
  proved require are_in_order(runs) and every item in evidence { is_paired(item, runs) }
  claim result.size == runs.size

  var found = List.filled(runs.size, Verdict.clear), start = 0
  while start < runs.size {
    invariant 0 <= start <= runs.size and found.size == runs.size and is_boundary(runs, start)

    mix = runs[start].mix
    end = end_of_mix(runs, start)
    if mix.consecutive is some(rule) {
      apply(rule, entries_of(mix, start, end, evidence, proof_only(runs)), edit found)
    }

    start = end
  }

  found
}

fn end_of_mix(runs: [Run], start: Int) -> Int {
  proved require are_in_order(runs) and 0 <= start < runs.size and is_boundary(runs, start)
  claim start < result <= runs.size and is_boundary(runs, result)
  claim is_whole_mix(runs, runs[start].mix, start, result)

  proof mixes_are_together(runs)
  var end = start + 1
  while end < runs.size and runs[end].mix.name.key == runs[start].mix.name.key { end += 1 }
  end
}

// The final results that could belong to the mix whose runs are `start..end`.
fn entries_of(
  mix: Mix,
  start: Int,
  end: Int,
  evidence: [Evidence],
  runs: ProofOnly<[Run]>,
) -> List<Entry> {
  proved require is_whole_mix(runs, mix, start, end)
    and every item in evidence { is_paired(item, runs) }
  claim are_entries(result, mix, runs, samples_of(evidence))

  var entries = List<Entry>()
  for sample, item in evidence {
    invariant are_entries(entries, mix, runs, samples_of(evidence)[..sample])

    if entry_for(sample, item, mix, start, end, runs) is some(entry) { entries.push(entry) }
  }

  entries
}

fn entry_for(
  sample: Size,
  item: Evidence,
  mix: Mix,
  start: Int,
  end: Int,
  runs: ProofOnly<[Run]>,
) -> Entry? {
  proved require is_whole_mix(runs, mix, start, end) and is_paired(item, runs)
  claim if result is some(entry) {
    entry.sample == sample and stands_for(entry, item.sample, mix, runs)
  }

  claim (result is not none) == could_be_result(item.sample, mix, runs)

  candidates = item.origin.candidates.filter(entry => start <= entry.run < end)
  if candidates.is_empty() { return none }
  found = Entry {
    sample,
    result: try strength.final_result(item.sample.cubes, mix.final),
    places: candidates.flat_map(entry => entry.loads.map(load => Place { run: entry.run, load })),
    is_surely_here: candidates.size == item.origin.candidates.size
      and not item.origin.is_contradicted,
  }

  proof candidates_make_an_entry(found, item, candidates, mix, start, end, runs)
  found
}

fn apply(rule: Consecutive, entries: [Entry], edit verdicts: [Verdict]) {
  proved require entries.all_distinct(entry => entry.sample)

  results = entries.count(entry => entry.is_surely_here)
  for entry in entries {
    if results < rule.size and entry.result < rule.min_mean {
      for place in entry.places { verdicts[place.run] = :too_few(results) }
    }
  }

  // Where groups overlap, a run is given the first.
  var next_run = 0
  for group in groups.weak_groups(entries, rule) {
    for run in max(group.first.run, next_run)..=group.last.run { verdicts[run] = :weak(group) }
    next_run = group.last.run + 1
  }
}

pub spec fn samples_of(evidence: [Evidence]) -> [Sample] { evidence.map(item => item.sample) }

// The label fits the log, and only loads of this mix.
spec fn is_surely_of(sample: Sample, mix: Mix, runs: [Run]) -> Bool {
  fits_the_log(sample.label, runs) and every run in 0..runs.size {
    if could_be_from(sample.label, runs, run) { runs[run].mix == mix }
  }
}

// The sample has a final result by this mix's rules, and could be from one of its runs.
spec fn could_be_result(sample: Sample, mix: Mix, runs: [Run]) -> Bool {
  strength.is_complete(sample.cubes, mix.final) and any run in 0..runs.size {
    could_be_from(sample.label, runs, run) and runs[run].mix == mix
  }
}
