// Decides which loads the engineer's decisions close.
import ./decisions { Action, Decision, Portion }
import ./findings { Assessment }
import ./objections
import ./runs { Run }

// `against` has each run's objections, and `rows` the positions of the decisions about a portion.
pub type Closing {
  pub readonly closed: Set<Portion>,
  decisions: List<Decision>,
  against: List<Frozen<List<Size>>>,
  rows: Map<Portion, List<Size>>,
}

pub fn Closing.new(take decisions: List<Decision>, runs: [Run], assessment: Assessment) -> Closing {
  against = objections.by_run(runs, assessment)
  closed = closed_by(decisions, runs, assessment, against)
  var rows = Map<Portion, List<Size>>()
  for at, decision in decisions {
    for portion in decision.portions { rows.get_or_insert(portion, []).push(at) }
  }

  Closing { closed, decisions, against, rows }
}

fn closed_by(
  decisions: [Decision],
  runs: [Run],
  assessment: Assessment,
  against: [Frozen<List<Size>>],
) -> Set<Portion> {
  var closed = Set<Portion>()
  for decision in decisions {
    for portion in decision.portions {
      if closes(decision, portion.run, runs, assessment, against[portion.run]) {
        closed.add(portion)
      }
    }
  }

  closed
}

// Whether the decision closes the loads that it names in this run.
fn closes(
  decision: Decision,
  run: Size,
  runs: [Run],
  assessment: Assessment,
  against: [Size],
) -> Bool {
  match decision.action {
    :removed => true
    :accepted => assessment.findings[run].status is not :supported
      and against.all(at => covers(decision, at, runs[run], assessment))
  }
}

fn covers(decision: Decision, sample: Size, run: Run, assessment: Assessment) -> Bool {
  allowance = decision.allowance else return false
  allowance.samples.has(sample) and not assessment.evidence[sample].sample.cubes.any(cube => {
    cube.age >= run.mix.final.age and cube.strength is some(value) and value < allowance.lowest
  })
}

// What one decision says of some loads of a run, and the samples that keep it from closing them.
pub data Ruling { reference: Text, action: Action, loads: List<Size>, uncovered: List<Size> }

// A ruling for each decision that names any of these loads in this part, in the file's order.
pub fn Closing.rulings(
  self,
  part: Str,
  run: Size,
  loads: [Size],
  runs: [Run],
  assessment: Assessment,
) -> List<Ruling> {
  var named = Map<Size, List<Size>>()
  for load in loads {
    rows = @rows.get(Portion { part, run, load }) else continue
    for row in rows { named.get_or_insert(row, []).push(load) }
  }

  named.entry_list().sorted_by(entry => entry.key).map(entry => {
    decision = @decisions[entry.key]
    has_to_cover =
      decision.action is :accepted and assessment.findings[run].status is not :supported
    uncovered: List<Size> = if has_to_cover {
      @against[run].filter(at => not covers(decision, at, runs[run], assessment))
    } else {
      []
    }

    Ruling { reference: decision.reference, action: decision.action, loads: entry.value, uncovered }
  })
}
