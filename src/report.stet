// Words the findings for the compliance officer.
import printf
import time { Date }
import ./closing { Closing, Ruling }
import ./decisions { Portion }
import ./evidence { Evidence }
import ./findings { Assessment, Finding, Status }
import ./groups { Group }
import ./mixes { Consecutive, FinalTest, Mix, Mpa }
import ./parts { Part, Placement }
import ./runs { Run }
import ./strength { Cube, FinalStrength }

// There's no `closing` unless a file of decisions was given.
pub type Report { runs: List<Run>, assessment: Assessment, closing: Closing?, parts: List<Part> }

pub fn Report.new(
  take runs: List<Run>,
  take assessment: Assessment,
  take closing: Closing? = none,
) -> Report {
  // It's all clear just when every load is supported or closed in each part that it went into, and
  // no sample is lost.
  claim result.is_all_clear()
    == (not has_open_part(old runs, (old assessment).findings, closed_in(old closing))
      and every item in (old assessment).evidence { item.origin.candidates.size > 0 })

  closed = closed_in(closing)
  by_key = parts.gather(runs, assessment.findings, closed)
  var all_parts = by_key.values()
  prove all_parts.any(part => part.status is not :supported and part.status is not :closed)
    == has_open_part(runs, assessment.findings, closed)
  all_parts.sort_by(part => (Int(part.status), part.name.sort_key[..]))
  Report { runs, assessment, closing, parts: all_parts }
}

fn closed_in(closing: Closing?) -> Set<Portion> {
  if closing is some(given) { given.closed } else { Set() }
}

// Whether the officer has nothing to chase.
pub fn Report.is_all_clear(self) -> Bool {
  @parts.all(part => part.status is :supported | :closed)
    and not @assessment.evidence.any(item => item.origin.is_unknown())
}

spec fn has_open_part(runs: [Run], findings: [Finding], closed: Set<Portion>) -> Bool {
  any run in 0..runs.size {
    any load in 0..runs[run].loads.size {
      any name in runs[run].loads[load].parts {
        status = parts.status_in(name.key, run, load, findings, closed)
        status != :supported and status != :closed
      }
    }
  }
}

// Passes `add` the report a line at a time, with the worst parts first.
pub fn Report.write<E>(self, add: fn([u8]) fails E) {
  @each_line(line => add(printf.replace_control_chars(line) + "\n"))
}

fn Report.each_line<E>(self, say: fn(Str) fails E) {
  say(@summary())
  @say_parts(say)
  @say_undersampled_pours(say)
  @say_uncertain_samples(say)
}

fn Report.say_parts<E>(self, say: fn(Str) fails E) {
  for part in @parts {
    say("")
    say("{part.name.text}: {part.status.words}")
    for share in part.placements.chunks_by(placement => placement.run) {
      closed_last = share.sorted_by(placement => placement.status is :closed)
      for alike in closed_last.chunks_by(placement => placement.status) {
        @say_loads(part, alike, say)
      }
    }
  }
}

// The placements are of one run, and have one status.
fn Report.say_loads<E>(self, part: Part, alike: [Placement], say: fn(Str) fails E) {
  at = alike[0].run
  loads = alike.map(placement => placement.load)
  noun = if loads.size == 1 { "load" } else { "loads" }
  say("  {noun} {tickets(@runs[at], loads)} in {run_name(@runs[at])}: {alike[0].status.words}")
  for reason in @reasons(at) { say("    {reason}") }

  closing = @closing else return
  for ruling in closing.rulings(part.name.key, at, loads, @runs, @assessment) {
    say("    {@ruling_line(ruling, @runs[at])}")
  }
}

fn Report.ruling_line(self, ruling: Ruling, run: Run) -> Text {
  line = "{ruling.reference}: {ruling.action.name} {tickets(run, ruling.loads)}"
  if ruling.uncovered.is_empty() { return line }
  "{line}, but doesn't cover {@sample_names(ruling.uncovered)}"
}

fn Report.sample_names(self, samples: [Size]) -> Text {
  samples.map(at => @assessment.evidence[at].sample.name.text).join(", ")
}

fn Report.say_undersampled_pours<E>(self, say: fn(Str) fails E) {
  var is_first = true
  for pour in List.filled_by(@runs.size, at => at).chunks_by(at => pour_key(@runs[at])) {
    unsampled = pour.filter(at => not @assessment.findings[at].is_sampled)
    if unsampled.is_empty() { continue }
    if replace(edit is_first, false) { say_heading("Undersampled pours", say) }

    count = "{unsampled.size.with_commas()} of {pour.size.with_noun("run", "runs")}"
    has_some = unsampled.any(at => @assessment.findings[at].counted > 0)
    lack = if has_some { "too few samples count" } else { "no sample counts" }
    say("  {pour_name(@runs[pour[0]])}: {lack} for {count}")
    for at in unsampled { say("    run {ticket_span(@runs[at])}, {volume(@runs[at])}") }
  }
}

fn Report.say_uncertain_samples<E>(self, say: fn(Str) fails E) {
  var is_first = true
  for item in @assessment.evidence {
    origin = item.origin
    if origin.certain_load() is not none { continue }
    if replace(edit is_first, false) { say_heading("Samples of uncertain identity", say) }

    label = item.sample.label
    fields = "ticket {label.ticket.text}, date {label.date.text}, mix {label.mix.text}"
    failure = if item.is_failing { ", and it failed" } else { "" }
    say(
      "  {item.sample.name.text}, labelled {fields}: {@trouble(item)}{failure} ({cube_list(item)})"
    )
    for entry in origin.candidates {
      run = @runs[entry.run]
      say("    could be {tickets(run, entry.loads)} in {run_name(run)}")
    }
  }
}

fn say_heading<E>(heading: Str, say: fn(Str) fails E) {
  say("")
  say(heading)
}

fn Report.trouble(self, item: Evidence) -> Str {
  if item.origin.is_unknown() { return "matches no load in the log" }
  if item.origin.is_contradicted { return "disagrees with the log, so it counts for no run" }
  at = item.origin.certain_run() else return "fits several runs, so it counts for none"
  if item.counts(@runs[at].mix) {
    "fits several loads of one run, so it counts for that run"
  } else {
    "fits several loads of one run, but is too late to count for it"
  }
}

fn Report.summary(self) -> Text {
  shown = Status.all.filter(status => status is not :closed or @closing is not none)
  counts = shown.map(status => {
    "{@parts.count(part => part.status == status).with_commas()} {status.words}"
  })

  line = "{@parts.size.with_noun("part", "parts")}: {counts.join(", ")}"
  unknown = @assessment.evidence.count(item => item.origin.is_unknown())
  if unknown == 0 {
    line
  } else {
    "{line}; {unknown.with_noun("sample matches", "samples match")} no load"
  }
}

// What lies behind the finding for one run.
fn Report.reasons(self, at: Size) -> List<Text> {
  finding = @assessment.findings[at]
  var lines =
    finding.samples.map(sample => sample_line(@assessment.evidence[sample], @runs[at], at))
  if not finding.is_sampled { lines.push(shortfall_line(finding.counted, @runs[at])) }
  if @runs[at].mix.consecutive is some(rule) {
    match finding.verdict {
      :clear => {}
      :weak(group) => lines.push(@weak_group_line(group, rule))
      :too_few(results) => lines.push(
        "the mix has {results} of the {rule.size} results that must average {mpa(rule.min_mean)}"
      )
    }
  }

  lines
}

fn shortfall_line(counted: Size, run: Run) -> Text {
  needed = run.samples_needed()
  if needed == 1 { return "no sample counts for this run" }
  "this run has {counted} of the {needed} samples that its {volume(run)} needs"
}

fn Report.weak_group_line(self, group: Group, rule: Consecutive) -> Text {
  mean = "{mpa(group.mean)} against a minimum of {mpa(rule.min_mean)}"
  "results {@sample_names(group.samples)}, taken as consecutive: failed, averaging {mean}"
}

fn sample_line(item: Evidence, run: Run, run_at: Size) -> Text {
  loads = item.origin.loads_in(run_at)
  source = if item.origin.certain_run() is none { "perhaps from" } else { "from" }
  candidates = if loads.size == 1 { tickets(run, loads) } else { "one of {tickets(run, loads)}" }
  outcome = outcome_words(item, run.mix)
  "{item.sample.name.text}, {source} {candidates}: {outcome} ({cube_list(item)})"
}

fn outcome_words(item: Evidence, mix: Mix) -> Text {
  final = mix.final
  match item.outcome(mix) {
    :failed(result) => "failed, {against_minimum(result, final)}"
    :failed_by_late_cube(_) | :failed_while_awaited(_) | :too_late_and_failed(_) =>
      "failed, with cubes under a minimum of {mpa(final.min_result)}"
    _ if item.is_failing => "failed for another mix that it could be"
    :passed(result) => "passed, {against_minimum(result, final)}"
    :awaited => "awaiting its {final.age}-day result"
    :too_late(_) => "has no {final.age}-day result, and later cubes don't count"
  }
}

fn against_minimum(result: FinalStrength, final: FinalTest) -> Text {
  basis = if result.by_weakest { ", by its weakest cube" } else { "" }
  "{mpa(result.value)} against a minimum of {mpa(final.min_result)}{basis}"
}

fn cube_list(item: Evidence) -> Text {
  item.sample.cubes.chunks_by(cube => cube.age).map(same_age => cubes_at_age(same_age)).join("; ")
}

fn cubes_at_age(cubes: [Cube]) -> Text {
  strengths = cubes.map(cube => if cube.strength is some(value) { mpa(value) } else { "due" })
  "day {cubes[0].age}: {strengths.join(", ")}"
}

fn mpa(value: Mpa) -> Text { value.text().without_trailing_zeros() }

fn volume(run: Run) -> Text { "{run.volume.text().without_trailing_zeros()} m3" }

fn tickets(run: Run, loads: [Size]) -> Text {
  loads.map(at => run.loads[at].ticket.text).join(", ")
}

fn run_name(run: Run) -> Text { "run {ticket_span(run)} of {pour_name(run)}" }

fn pour_key(run: Run) -> (Str, Date) { (run.mix.name.key, run.date) }

fn pour_name(run: Run) -> Text { "{run.mix.name.text} on {run.date}" }

fn ticket_span(run: Run) -> Text {
  first = run.loads[0].ticket.text
  if run.loads.size == 1 { first } else { "{first} to {run.loads[run.loads.size - 1].ticket.text}" }
}
