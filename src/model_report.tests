// The whole report that the model expects. Like the model, it calls none of the program.
import ./model { Model, Paired, Part, WeakGroup, closed, supported, worst_first }
import ./sites { Mix, m3, mpa }

// Each line is given as all of its right wordings. There are several only where a run is in more
// than one weak group, since the report may name any of them.
pub data Expected { lines: List<List<Text>>, exit_code: u8 }

fn Expected.say(edit self, line: Str) { @lines.push([line]) }

pub fn expected_of(site: Model) -> Expected {
  parts = site.parts()
  unknown = site.samples.count(paired => paired.candidates.is_empty())
  is_all_clear = unknown == 0 and site.all_loads().all(load => {
    site.loads[load].parts.all(part => site.status_in(part, load) >= closed)
  })

  var report = Expected { lines: [], exit_code: if is_all_clear { 0 } else { 1 } }

  var counts = List.filled_by(5, at => "{parts.count(part => part.status == at)} {worst_first[at]}")
  if site.decisions is none { _ = counts.remove(closed) }
  unmatched = "; {unknown.with_noun("sample matches", "samples match")} no load"
  ending = if unknown > 0 { unmatched } else { "" }
  report.say("{parts.size.with_noun("part", "parts")}: {counts.join(", ")}{ending}")

  for part in parts { report.say_part(site, part) }
  report.say_section("Undersampled pours", undersampled_lines(site))
  report.say_section("Samples of uncertain identity", uncertain_lines(site))
  report
}

fn Expected.say_section(edit self, heading: Str, lines: [Text]) {
  if lines.is_empty() { return }
  @say("")
  @say(heading)
  for line in lines { @say(line) }
}

fn Expected.say_part(edit self, site: Model, part: Part) {
  @say("")
  @say("{part.name}: {worst_first[part.status]}")
  for in_run in site.by_run(part.loads) {
    for is_closed in [false, true] {
      share = in_run.filter(load => (site.status_in(part.name, load) == closed) == is_closed)
      load = share.first() else continue
      noun = if share.size == 1 { "load" } else { "loads" }
      @say("  {noun} {site.in_run(share)}: {worst_first[site.status_in(part.name, load)]}")
      @say_reasons(site, load)
      @say_decisions(site, part, share)
    }
  }
}

fn Expected.say_reasons(edit self, site: Model, load: Int) {
  for paired in site.possible_samples(load) { @say("    {site.sample_line(load, paired)}") }
  if not site.is_sampled(load) { @say("    {site.shortfall_line(load)}") }

  mix = site.mix_of(load)
  rule = mix.group else return
  groups = site.weak_groups_around(load)
  if not groups.is_empty() {
    @lines.push(groups.map(group => site.group_line(group, mix, rule.min_mean)))
  } else if site.too_few_results(load) is some(results) {
    needed = "{rule.size} results that must average {mpa(rule.min_mean)}"
    @say("    the mix has {results} of the {needed}")
  }
}

fn Expected.say_decisions(edit self, site: Model, part: Part, share: [Int]) {
  rows = site.decisions else return
  for row in rows {
    named = share.filter(load => site.names(row, part.name, load))
    load = named.first() else continue
    missing = site.uncovered(row, load).map(paired => paired.sample.name)
    if row.is_removal {
      @say("    {row.reference}: removed {site.tickets(named)}")
    } else if missing.is_empty() or site.status_of(load) == supported {
      @say("    {row.reference}: accepted {site.tickets(named)}")
    } else {
      @say(
        "    {row.reference}: accepted {site.tickets(named)}, but doesn't cover {missing.join(", ")}"
      )
    }
  }
}

fn Model.shortfall_line(self, load: Int) -> Text {
  if @needed(load) == 1 { return "no sample counts for this run" }
  "this run has {@counted(load)} of the {@needed(load)} samples that its {m3(@run_litres(load))} m3 needs"
}

fn Model.sample_line(self, load: Int, paired: Paired) -> Text {
  here = paired.candidates.filter(at => @run_of[at] == @run_of[load])
  doubt = if @is_own_sample(load, paired) { "" } else { "perhaps " }
  choice = if here.size == 1 { "" } else { "one of " }
  source = "{doubt}from {choice}{@tickets(here)}"
  "{paired.sample.name}, {source}: {@outcome_words(paired, @mix_of(load))} ({cube_list(paired)})"
}

fn Model.outcome_words(self, paired: Paired, mix: Mix) -> Text {
  minimum = "a minimum of {mpa(mix.min_result)}"
  how = if paired.goes_by_weakest(mix) { ", by its weakest cube" } else { "" }
  match paired.result(mix) {
    some(result) if result < mix.min_result => "failed, {mpa(result)} against {minimum}{how}"
    _ if paired.fails_as(mix) => "failed, with cubes under {minimum}"
    _ if @is_failing(paired) => "failed for another mix that it could be"
    some(result) => "passed, {mpa(result)} against {minimum}{how}"
    _ if paired.is_awaited(mix) => "awaiting its {mix.final_age}-day result"
    else => "has no {mix.final_age}-day result, and later cubes don't count"
  }
}

fn cube_list(paired: Paired) -> Text {
  var text = ""
  for at, cube in paired.sample.cubes {
    if at > 0 and paired.sample.cubes[at - 1].age == cube.age {
      text.add(", ")
    } else {
      text.add("{if at > 0 { "; " } else { "" }}day {cube.age}: ")
    }

    text.add(cube.strength.map(mpa) else "due")
  }

  text
}

// The results are in the order of the first load of the mix that each could be from.
fn Model.group_line(self, group: WeakGroup, mix: Mix, min_mean: Int) -> Text {
  names = group.members
    .sorted_by(paired => paired.candidates.filter(at => @mix_of(at) == mix)[0])
    .map(paired => paired.sample.name)
  mean = "{mpa(group.mean)} against a minimum of {mpa(min_mean)}"
  "    results {names.join(", ")}, taken as consecutive: failed, averaging {mean}"
}

fn undersampled_lines(site: Model) -> List<Text> {
  var lines = List<Text>()
  for _, pour in site.all_loads().group_by(load => site.pour_name(load)) {
    runs = site.by_run(pour)
    unsampled = runs.filter(run => not site.is_sampled(run[0]))
    if unsampled.is_empty() { continue }
    count = "{unsampled.size} of {runs.size.with_noun("run", "runs")}"
    has_none = unsampled.all(run => site.counted(run[0]) == 0)
    lack = if has_none { "no sample counts" } else { "too few samples count" }
    lines.push("  {site.pour_name(pour[0])}: {lack} for {count}")
    for run in unsampled {
      lines.push("    run {site.span(run[0])}, {m3(run.sum(load => site.loads[load].litres))} m3")
    }
  }

  lines
}

fn uncertain_lines(site: Model) -> List<Text> {
  var lines = List<Text>()
  for paired in site.samples.filter(other => other.is_contradicted or other.candidates.size > 1) {
    shares = site.by_run(paired.candidates)
    trouble = match shares.size {
      0 => "matches no load in the log"
      _ if paired.is_contradicted => "disagrees with the log, so it counts for no run"
      1 if site.counts_for(shares[0][0], paired) =>
        "fits several loads of one run, so it counts for that run"
      1 => "fits several loads of one run, but is too late to count for it"
      else => "fits several runs, so it counts for none"
    }

    sample = paired.sample
    label = "ticket {shown(sample.ticket)}, date {shown(sample.date)}, mix {shown(sample.mix)}"
    failure = if site.is_failing(paired) { ", and it failed" } else { "" }
    lines.push("  {sample.name}, labelled {label}: {trouble}{failure} ({cube_list(paired)})")
    for share in shares { lines.push("    could be {site.in_run(share)}") }
  }

  lines
}

fn shown(field: Str) -> Str {
  if field.is_empty() { "*" } else { field }
}

fn Model.by_run(self, loads: [Int]) -> List<List<Int>> {
  loads.group_by(load => @run_of[load]).values()
}

fn Model.tickets(self, loads: [Int]) -> Text { loads.map(load => @loads[load].ticket).join(", ") }

fn Model.in_run(self, share: [Int]) -> Text {
  "{@tickets(share)} in run {@span(share[0])} of {@pour_name(share[0])}"
}

fn Model.pour_name(self, load: Int) -> Text { "{@mix_of(load).name} on {@loads[load].date}" }

// The first and last tickets of the run that this load is in.
fn Model.span(self, load: Int) -> Text {
  run = @all_loads().filter(at => @run_of[at] == @run_of[load]).map(at => @loads[at].ticket)
  if run.size == 1 { run[0] } else { "{run[0]} to {run[run.size - 1]}" }
}
