// Applies each mix's rule for consecutive results to its runs.
import ./evidence { Evidence }
import ./groups { Entry, Group, Place }
import ./mixes { Consecutive, Mix }
import ./runs { Run, are_in_order }
import ./strength

// A run has `too_few` results if its mix can't fill a group yet, and a result that could be the
// run's is under the mean that the group will need.
pub type Verdict = clear | weak(Group) | too_few(results: Size)

// Returns a verdict for each run.
pub fn verdicts(runs: [Run], evidence: [Evidence]) -> List<Verdict> {
  proved require are_in_order(runs)
  claim result.size == runs.size

  var found = List.filled(runs.size, Verdict.clear), start = 0
  for of_mix in runs.chunks_by(run => run.mix.name.key[..]) {
    mix = of_mix[0].mix
    if mix.consecutive is some(rule) {
      apply(rule, entries_of(mix, start, start + of_mix.size, evidence), edit found)
    }

    start += of_mix.size
  }

  found
}

// The final results that could belong to the mix whose runs are `start..end`.
fn entries_of(mix: Mix, start: Int, end: Int, evidence: [Evidence]) -> List<Entry> {
  var entries = List<Entry>()
  for sample, item in evidence {
    candidates = item.origin.candidates.filter(entry => start <= entry.run < end)
    if candidates.is_empty() { continue }
    result = strength.final_result(item.sample.cubes, mix.final) else continue
    entries.push(Entry {
      sample,
      result,
      places: candidates.flat_map(entry => entry.loads.map(load => Place { run: entry.run, load })),
      is_surely_here: candidates.size == item.origin.candidates.size
        and not item.origin.is_contradicted,
    })
  }

  entries
}

fn apply(rule: Consecutive, entries: [Entry], edit verdicts: [Verdict]) {
  results = entries.count(entry => entry.is_surely_here)
  for entry in entries {
    if results < rule.size and entry.result < rule.min_mean {
      for place in entry.places { verdicts[place.run] = :too_few(results) }
    }
  }

  // Where groups overlap, a run is given the first.
  var next_run = 0
  for group in groups.weak_groups(entries, rule) {
    for run in max(group.first_run, next_run)..=group.last_run { verdicts[run] = :weak(group) }
    next_run = group.last_run + 1
  }
}
