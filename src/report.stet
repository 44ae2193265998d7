// Words the findings for the compliance officer.
import printf
import ./evidence { Evidence }
import ./findings { Assessment, Status }
import ./mixes { Mix, Mpa }
import ./parts { Part }
import ./runs { Run }
import ./strength { Cube }

pub type Report { runs: List<Run>, assessment: Assessment, parts: List<Part> }

pub fn Report.new(take runs: List<Run>, take assessment: Assessment) -> Report {
  var all_parts = parts.gather(runs, assessment.findings).values()
  all_parts.sort_by(part => (Int(part.status), part.name.key[..]))
  Report { runs, assessment, parts: all_parts }
}

// Whether the officer has nothing to chase.
pub fn Report.is_all_clear(self) -> Bool {
  @parts.all(part => part.status is :supported)
    and not @assessment.evidence.any(item => item.origin.is_unknown())
}

// Passes `add` the report a line at a time, with the worst parts first.
pub fn Report.write<E>(self, add: fn([u8]) fails E) {
  @each_line(line => add(printf.replace_control_chars(line) + "\n"))
}

fn Report.each_line<E>(self, say: fn(Str) fails E) {
  say(@summary())
  for part in @parts {
    say("")
    say("{part.name.text}: {part.status.words}")
    for share in part.placements.chunks_by(placement => placement.run) {
      at = share[0].run
      loads = share.map(placement => placement.load)
      status = @assessment.findings[at].status
      noun = if loads.size == 1 { "load" } else { "loads" }
      say("  {noun} {tickets(@runs[at], loads)} in {run_name(@runs[at])}: {status.words}")
      for reason in @reasons(at) { say("    {reason}") }
    }
  }
}

fn Report.summary(self) -> Text {
  counts = Status.all.map(status => "{@parts.count(part => part.status == status)} {status.words}")
  "{@parts.size.with_noun("part", "parts")}: {counts.join(", ")}"
}

// What lies behind the finding for one run.
fn Report.reasons(self, at: Size) -> List<Text> {
  finding = @assessment.findings[at]
  var lines =
    finding.samples.map(sample => sample_line(@assessment.evidence[sample], @runs[at], at))
  if not finding.is_sampled { lines.push("no sample counts for this run") }
  lines
}

fn sample_line(item: Evidence, run: Run, run_at: Size) -> Text {
  loads = item.origin.loads_in(run_at)
  source = if item.origin.certain_run() is none { "perhaps from" } else { "from" }
  candidates = if loads.size == 1 { tickets(run, loads) } else { "one of {tickets(run, loads)}" }
  "{item.sample.name.text}, {source} {candidates}: {verdict(item, run.mix)} ({cube_list(item)})"
}

fn verdict(item: Evidence, mix: Mix) -> Text {
  final = mix.final
  result = strength.final_result(item.sample.cubes, final)
  minimum = "a minimum of {mpa(final.min_result)}"
  match strength.outcome(item.sample.cubes, final) {
    :failed if result is some(mean) and mean < final.min_result =>
      "failed, {mpa(mean)} against {minimum}"
    :failed => "failed, with cubes under {minimum}"
    _ if item.is_failing => "failed for another mix that it could be"
    :passed => "passed, {mpa(result else panic("a pass has a result"))} against {minimum}"
    :awaiting => "awaiting its {final.age}-day result"
    :missed => "has no {final.age}-day result, and later cubes don't count"
  }
}

fn cube_list(item: Evidence) -> Text {
  item.sample.cubes.chunks_by(cube => cube.age).map(same_age => cubes_at_age(same_age)).join("; ")
}

fn cubes_at_age(cubes: [Cube]) -> Text {
  strengths = cubes.map(cube => if cube.strength is some(value) { mpa(value) } else { "due" })
  "day {cubes[0].age}: {strengths.join(", ")}"
}

fn mpa(value: Mpa) -> Text { value.text().without_trailing_zeros() }

fn tickets(run: Run, loads: [Size]) -> Text {
  loads.map(at => run.loads[at].ticket.text).join(", ")
}

fn run_name(run: Run) -> Text { "run {ticket_span(run)} of {pour_name(run)}" }

fn pour_name(run: Run) -> Text { "{run.mix.name.text} on {run.date}" }

fn ticket_span(run: Run) -> Text {
  first = run.loads[0].ticket.text
  if run.loads.size == 1 { first } else { "{first} to {run.loads[run.loads.size - 1].ticket.text}" }
}
