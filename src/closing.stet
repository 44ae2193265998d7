// Decides which loads the engineer's decisions close.
part proofs/decided

import ./consecutive
import ./decisions { Action, Decision, Portion }
import ./evidence { could_be_from, is_failure }
import ./findings { Assessment, Finding }
import ./groups { Group }
import ./lab { Sample }
import ./mixes { Mix }
import ./objections { are_against, is_against }
import ./parts
import ./runs { Run, are_in_order }

// `against` has each run's objections, and `rows` the positions of the decisions about a portion.
pub type Closing {
  pub readonly closed: Set<Portion>,
  decisions: List<Decision>,
  against: List<Frozen<List<Size>>>,
  rows: Map<Portion, List<Size>>,
}

pub fn Closing.new(take decisions: List<Decision>, runs: [Run], assessment: Assessment) -> Closing {
  claim every portion: Portion {
    result.closed.has(portion) == is_closed(portion, old decisions, runs, assessment)
  }

  against = objections.by_run(runs, assessment)
  closed = closed_by(decisions, runs, assessment, against)
  var rows = Map<Portion, List<Size>>()
  for at, decision in decisions {
    for portion in decision.portions { rows.get_or_insert(portion, []).push(at) }
  }

  Closing { closed, decisions, against, rows }
}

fn closed_by(
  decisions: [Decision],
  runs: [Run],
  assessment: Assessment,
  against: [Frozen<List<Size>>],
) -> Set<Portion> {
  proved require against.size == runs.size
    and every run in 0..runs.size { are_against(against[run], run, runs, assessment) }
  claim every portion: Portion {
    result.has(portion) == is_closed(portion, decisions, runs, assessment)
  }

  var closed = Set<Portion>()
  for row, decision in decisions {
    for done, portion in decision.portions {
      invariant every other: Portion {
        closed.has(other)
          == (is_closed(other, decisions[..row], runs, assessment)
            or (decision.portions[..done].has(other)
              and is_enough(decision, other.run, runs, assessment)))
      }

      if closes(decision, portion.run, runs, assessment, against[portion.run]) {
        closed.add(portion)
      }
    }
  }

  closed
}

// Whether the decision closes the loads that it names in this run.
fn closes(
  decision: Decision,
  run: Size,
  runs: [Run],
  assessment: Assessment,
  against: [Size],
) -> Bool {
  proved require are_against(against, run, runs, assessment)
  claim result == is_enough(decision, run, runs, assessment)

  samples = samples_to_cover(decision, assessment.findings[run], against) else return false
  samples.all(at => covers(decision, at, runs[run], assessment))
}

// The samples that a decision has to cover to close a run's loads. It's none if the decision has
// nothing to close, as when it accepts a load that's already supported.
fn samples_to_cover(decision: Decision, finding: Finding, against: [Size]) -> [Size]? {
  match decision.action {
    :removed => []
    :accepted => if finding.status is :supported { none } else { against }
  }
}

fn covers(decision: Decision, sample: Size, run: Run, assessment: Assessment) -> Bool {
  claim result == is_covered(decision, sample, consecutive.samples_of(assessment.evidence), run.mix)

  allowance = decision.allowance else return false
  allowance.samples.has(sample) and not assessment.evidence[sample].sample.cubes.any(cube => {
    cube.age >= run.mix.final.age and cube.strength is some(value) and value < allowance.lowest
  })
}

// What one decision says of some loads of a run, and the samples that keep it from closing them.
pub data Ruling { reference: Text, action: Action, loads: List<Size>, uncovered: List<Size> }

// A ruling for each decision that names any of these loads in this part, in the file's order.
pub fn Closing.rulings(
  self,
  part: Str,
  run: Size,
  loads: [Size],
  runs: [Run],
  assessment: Assessment,
) -> List<Ruling> {
  var named = Map<Size, List<Size>>()
  for load in loads {
    rows = @rows.get(Portion { part, run, load }) else continue
    for row in rows { named.get_or_insert(row, []).push(load) }
  }

  named.entry_list().sorted_by(entry => entry.key).map(entry => {
    decision = @decisions[entry.key]
    to_cover = samples_to_cover(decision, assessment.findings[run], @against[run]) else []
    uncovered = to_cover.filter(at => not covers(decision, at, runs[run], assessment))
    Ruling { reference: decision.reference, action: decision.action, loads: entry.value, uncovered }
  })
}

// Some one decision names the portion, and is enough by itself.
pub spec fn is_closed(
  portion: Portion,
  decisions: [Decision],
  runs: [Run],
  assessment: Assessment,
) -> Bool {
  any decision in decisions {
    decision.portions.has(portion) and is_enough(decision, portion.run, runs, assessment)
  }
}

// It's a removal, or the run isn't supported and it covers every sample that's against it.
spec fn is_enough(decision: Decision, run: Int, runs: [Run], assessment: Assessment) -> Bool {
  opaque

  if decision.action is :removed { return true }
  assessment.findings.get(run)?.status != :supported and every at: Size {
    if is_against(at, run, runs, assessment) {
      is_covered(decision, at, consecutive.samples_of(assessment.evidence), runs[run].mix)
    }
  }
}

// The decision names the sample, and allows for each cube that was crushed at the final age or
// later.
spec fn is_covered(decision: Decision, at: Size, samples: [Sample], mix: Mix) -> Bool {
  decision.allowance is some(allowance)
    and allowance.samples.has(at)
    and samples.get(at) is some(sample)
    and every cube in sample.cubes {
      if cube.age >= mix.final.age and cube.strength is some(value) { value >= allowance.lowest }
    }
}
