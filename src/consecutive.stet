// Applies each mix's rule for consecutive results to its runs.
import ./evidence { Evidence }
import ./groups { Entry, Group, Place }
import ./mixes { Consecutive, Mix }
import ./runs { Run, are_in_order }
import ./strength

// A run has `too_few` results if its mix can't fill a group yet, and a result that could be the
// run's is under the mean that the group will need.
pub type Verdict = clear | weak(Group) | too_few(results: Size)

// Returns a verdict for each run.
pub fn verdicts(runs: [Run], evidence: [Evidence]) -> List<Verdict> {
  proved require are_in_order(runs)
  claim result.size == runs.size

  var found = List.filled(runs.size, Verdict.clear), start = 0
  while start < runs.size {
    mix = runs[start].mix
    end = end_of_mix(runs, start)
    if mix.consecutive is some(rule) {
      apply(rule, entries_of(mix, start, end, evidence), edit found)
    }

    start = end
  }

  found
}

fn end_of_mix(runs: [Run], start: Int) -> Int {
  var end = start + 1
  while end < runs.size and runs[end].mix.name.key == runs[start].mix.name.key { end += 1 }
  end
}

// The final results that could belong to the mix whose runs are `start..end`.
fn entries_of(mix: Mix, start: Int, end: Int, evidence: [Evidence]) -> List<Entry> {
  claim result.all_distinct(entry => entry.sample)

  var entries = List<Entry>()
  for sample, item in evidence {
    invariant entries.all_distinct(entry => entry.sample)
      and every entry in entries { entry.sample < sample }

    candidates = item.origin.candidates.filter(entry => start <= entry.run < end)
    if candidates.is_empty() { continue }
    result = strength.final_result(item.sample.cubes, mix.final) else continue
    entries.push(Entry {
      sample,
      result,
      places: candidates.flat_map(entry => entry.loads.map(load => Place { run: entry.run, load })),
      is_surely_here: candidates.size == item.origin.candidates.size
        and not item.origin.is_contradicted,
    })
  }

  entries
}

fn apply(rule: Consecutive, entries: [Entry], edit verdicts: [Verdict]) {
  proved require entries.all_distinct(entry => entry.sample)

  results = entries.count(entry => entry.is_surely_here)
  for entry in entries {
    if results < rule.size and entry.result < rule.min_mean {
      for place in entry.places { verdicts[place.run] = :too_few(results) }
    }
  }

  // Where groups overlap, a run is given the first.
  var next_run = 0
  for group in groups.weak_groups(entries, rule) {
    for run in max(group.first.run, next_run)..=group.last.run { verdicts[run] = :weak(group) }
    next_run = group.last.run + 1
  }
}
