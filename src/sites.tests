// Draws small sites for the tests, and writes their files. It calls none of the program.
import random { Rng }

// Strengths are in hundredths of an MPa, and volumes in litres.
pub data Mix {
  name: Text,
  run_loads: Int?,
  run_litres: Int?,
  final_age: Int,
  latest_age: Int,
  cubes: Int,
  min_result: Int,
  group: GroupRule?,
}

pub data GroupRule { size: Int, min_mean: Int }

// `mix` is a position in the rules.
pub data Load { ticket: Text, date: Text, minute: Int?, mix: Int, litres: Int, parts: List<Text> }
pub data Cube { age: Int, strength: Int? }
pub data Sample { name: Text, ticket: Text, date: Text, mix: Text, cubes: List<Cube> }

// `lowest` only means anything if there are `samples`.
pub data Decision {
  reference: Text,
  part: Text,
  date: Text,
  tickets: List<Text>,
  is_removal: Bool,
  samples: List<Text>,
  lowest: Int,
}

// The loads are in the order that they were logged. With no `decisions`, there's no file of them.
pub data Site {
  mixes: List<Mix>,
  loads: List<Load>,
  samples: List<Sample>,
  decisions: List<Decision>? = none,
}

// These are alike enough for a smudge to confuse them, and none of the lists is in order.
const mix_names: List<Text> = ["C40", "C30", "c35/45"]
const dates: List<Text> = ["2027-03-02", "2027-03-01", "2026-12-31", "2027-03-11"]
const tickets: List<Text> = ["T21", "T1", "T12", "T11", "t22", "T112", "U11", "T13", "T2", "T01"]

const part_names: List<Text> = [
  "Slab", "SLAB", "beam", "Column 10", "Column 2", "column 002", "Wall 3.5", "Wall 03.05",
]

const unlogged_load = Load {
  ticket: "X9",
  date: "2027-04-05",
  minute: none,
  mix: 0,
  litres: 8000,
  parts: [],
}

fn pick<T: Copy>(edit rng: Rng, choices: [T]) -> T { choices[rng.below(choices.size)] }

// The same name of a sample, a cube or a part, perhaps with more zeros before its first number.
fn padded(edit rng: Rng, name: Str) -> Text {
  at = name.bytes.find_where(byte => byte.is_digit()) else return name
  "{name[..at]}{"0".repeat(rng.below(3))}{name[at..]}"
}

// If every label were often smudged and every cube often weak, few parts would be supported and few
// groups would matter. So each site has its own rates of those.
pub fn draw(seed: u64) -> Site {
  var rng = random.new(seed), site = Site { mixes: [], loads: [], samples: [] }
  for name in mix_names[..rng.between(1, 3)] { site.mixes.push(draw_mix(edit rng, name)) }
  site.draw_loads(edit rng)

  bad_labels = pick(edit rng, [0.0, 0.15, 0.4, 0.8])
  bad_cubes = pick(edit rng, [0.0, 0.0, 0.1, 0.4])
  for number in reverse 0..rng.between(0, 7) {
    is_logged = not site.loads.is_empty() and not rng.chance(bad_labels / 4)
    load = if is_logged { pick(edit rng, site.loads) } else { unlogged_load }
    mix = site.mixes[load.mix]
    site.samples.push(Sample {
      name: "S{number}",
      ticket: draw_field(edit rng, load.ticket, tickets, bad_labels),
      date: draw_field(edit rng, load.date, dates, bad_labels),
      mix: draw_field(edit rng, mix.name, mix_names, bad_labels),
      cubes: draw_cubes(edit rng, mix, bad_cubes),
    })
  }

  site
}

// The same site as `draw` gives, with decisions.
pub fn draw_decided(seed: u64) -> Site {
  var rng = random.new(~seed), site = draw(seed)
  count = if site.loads.is_empty() { 0 } else { rng.between(0, 8) }
  site.decisions = List.filled_by(count, _ => site.draw_decision(edit rng))
  site
}

// Names may be repeated or respelled, and `lowest` is often on or beside a cube's strength.
fn Site.draw_decision(self, edit rng: Rng) -> Decision {
  load = pick(edit rng, @loads)
  part = pick(edit rng, load.parts)
  beside = @loads.filter(other => {
    other.date == load.date and other.parts.any(name => name.equals_no_case_ascii(part))
  })

  naming = pick(edit rng, [0.0, 0.7, 0.9, 1.0])
  named = @samples
    .filter(_ => rng.chance(naming))
    .map(sample => padded(edit rng, sample.name.lower_ascii()))
  strengths = @samples.flat_map(sample => sample.cubes.filter_map(cube => cube.strength))
  Decision {
    reference: "NCR-{rng.below(4)}",
    part: padded(edit rng, part.lower_ascii()),
    date: load.date,
    tickets: List.filled_by(rng.between(1, 3), _ => pick(edit rng, beside).ticket.upper_ascii()),
    is_removal: rng.chance(0.2),
    samples: named.reversed(),
    lowest: pick(edit rng, strengths + [0, 0, 2998]) + rng.below(2),
  }
}

fn draw_mix(edit rng: Rng, name: Str) -> Mix {
  final_age = pick(edit rng, [28, 28, 28, 30, 7])
  min_result = pick(edit rng, [3000, 3000, 3050, 4000])
  group = GroupRule {
    size: rng.between(2, 4),
    min_mean: min_result + pick(edit rng, [1, 500, 500]),
  }

  Mix {
    name,
    run_loads: if rng.chance(0.7) { rng.between(1, 3) } else { none },
    run_litres: if rng.chance(0.6) { pick(edit rng, [7500, 12_000, 16_000]) } else { none },
    final_age,
    latest_age: final_age + pick(edit rng, [0, 2]),
    cubes: rng.between(1, 3),
    min_result,
    group: if rng.chance(0.7) { group } else { none },
  }
}

fn Site.draw_loads(edit self, edit rng: Rng) {
  days = rng.between(1, dates.size)
  for _ in 0..rng.between(0, 10) {
    ticket = pick(edit rng, tickets)
    date = pick(edit rng, dates[..days])
    if @loads.any(other => other.ticket == ticket and other.date == date) { continue }

    mix = rng.below(@mixes.size)
    same_pour = @loads.first_where(other => other.mix == mix and other.date == date)
    is_timed = if same_pour is some(other) { other.minute is not none } else { rng.chance(0.6) }
    @loads.push(Load {
      ticket,
      date,
      minute: if is_timed { pick(edit rng, [0, 570, 571, 600, 1439]) } else { none },
      mix,
      litres: pick(edit rng, [4000, 4001, 8000, 8000]),
      parts: rng.sample(part_names, rng.between(1, 2)),
    })
  }
}

// What the laboratory reads of a field that says `written`. It may misread it, smudge it, or both.
fn draw_field(edit rng: Rng, written: Str, others: [Text], rate: F64) -> Text {
  var text: Text = if rng.chance(rate / 3) { pick(edit rng, others) } else { written }
  if rng.chance(0.2) { text = text.lower_ascii() }
  while rng.chance(rate) and not text.is_empty() {
    at = rng.below(text.size)
    text = match rng.below(6) {
      0 => ""
      1 => "{text[..at]}*"
      2 => "*{text[at..]}"
      3 => "{text[..at]}*{text[rng.between(at, text.size)..]}"
      _ if text[at] != '*' => "{text[..at]}?{text[at + 1..]}"
      else => text
    }
  }

  text
}

// The ages and strengths are on and beside the mix's limits, or twice or half of the usual.
fn draw_cubes(edit rng: Rng, mix: Mix, rate: F64) -> List<Cube> {
  usual = mix.min_result + pick(edit rng, [0, 100, 499, 500, 501, 1100])
  count = if rng.chance(rate) { rng.between(1, 4) } else { mix.cubes }
  var cubes = List<Cube>()
  if rng.chance(0.2) {
    cubes.push(Cube { age: mix.final_age - 1, strength: rng.below(6000) })
  }

  for _ in 0..count {
    odd_age = pick(edit rng, [mix.final_age - 1, mix.latest_age + 1, mix.latest_age + 1])
    var cube = Cube {
      age: if rng.chance(rate) { odd_age } else { rng.between(mix.final_age, mix.latest_age) },
      strength: usual + rng.below(2),
    }

    if rng.chance(rate) { cube.strength = mix.min_result - rng.between(0, 2) }
    if rng.chance(rate / 2) {
      cube.strength = pick(edit rng, [usual * 2, usual * 2 + 1, usual / 2, usual * 10])
    }

    if rng.chance(rate / 2) { cube.strength = none }
    cubes.push(cube)
  }

  rng.shuffle(edit cubes)
  cubes
}

pub fn mpa(hundredths: Int) -> Text { decimal(hundredths, 2) }

pub fn m3(litres: Int) -> Text { decimal(litres, 3) }

fn decimal(units: Int, places: Int) -> Text {
  var fraction = (units % 10.pow(places)).zero_pad(places)
  while fraction.ends_with("0") { _ = fraction.pop() }
  if fraction.is_empty() {
    "{units / 10.pow(places)}"
  } else {
    "{units / 10.pow(places)}.{fraction}"
  }
}

fn cell(number: Int?, write: fn(Int) -> Text) -> Text { number.map(write) else "" }

pub fn Site.rules(self) -> Text {
  var text = "mix,run_loads,run_m3,final_age,latest_age,cubes,min_result,consecutive,min_mean\n"
  for mix in @mixes {
    run = "{cell(mix.run_loads, loads => "{loads}")},{cell(mix.run_litres, m3)}"
    final = "{mix.final_age},{mix.latest_age},{mix.cubes},{mpa(mix.min_result)}"
    group = if mix.group is some(rule) { "{rule.size},{mpa(rule.min_mean)}" } else { "," }
    text.add("{mix.name},{run},{final},{group}\n")
  }

  text
}

pub fn Site.log(self) -> Text {
  var text = "ticket,date,time,mix,m3,parts\n"
  for load in @loads {
    time = cell(load.minute, minute => "{minute / 60}:{(minute % 60).zero_pad(2)}")
    mix = @mixes[load.mix].name.upper_ascii()
    text.add("{load.ticket},{load.date},{time},{mix},{m3(load.litres)},{load.parts.join(";")}\n")
  }

  text
}

data LabRow { sample: Text, name: Text, label: Text, cube: Cube }

fn LabRow.line(self) -> Text {
  "{@sample},{@name},{@label},{@cube.age},{cell(@cube.strength, mpa)}"
}

fn LabRow.respelled(self, edit rng: Rng) -> LabRow {
  names = [" {padded(edit rng, @sample)}", padded(edit rng, @name), @label].map(
    text => if rng.chance(0.5) { text.lower_ascii() } else { text.upper_ascii() }
  )
  LabRow { sample: names[0], name: names[1], label: names[2], cube: @cube }
}

// Lists every sample's first cube, and then every second one, so a sample's rows are apart.
fn Site.lab_rows(self) -> List<LabRow> {
  var rows = List<LabRow>()
  for number in 0..(@samples.map(sample => sample.cubes.size).max() else 0) {
    for sample in @samples {
      cube = sample.cubes.get(number) else continue
      label = "{sample.ticket},{sample.date},{sample.mix}"
      rows.push(LabRow { sample: sample.name, name: "c{number}", label, cube })
    }
  }

  rows
}

fn lab_file(rows: [LabRow]) -> Text {
  "sample,cube,ticket,date,mix,age,strength\n" + rows.map(row => "{row.line()}\n").join("")
}

pub fn Site.lab_report(self) -> Text { lab_file(@lab_rows()) }

// The same rows, cut into several files. Some may have none.
fn Site.cut_rows(self, edit rng: Rng) -> List<List<LabRow>> {
  rate = pick(edit rng, [0.1, 0.3, 0.6])
  var files: List<List<LabRow>> = [[]]
  for row in @lab_rows() {
    while rng.chance(rate) { files.push([]) }
    files[files.size - 1].push(row)
  }

  files + [[]]
}

pub fn Site.cut_reports(self, edit rng: Rng) -> List<Text> { @cut_rows(edit rng).map(lab_file) }

// Reports that end with the site's cubes. Until some week, a cube is listed as due at any age. Any
// week may repeat it, anywhere in the file and respelled, and may have its columns reversed.
pub fn Site.weekly_reports(self, edit rng: Rng) -> List<Text> {
  new_rows = @cut_rows(edit rng)
  var weeks = List.filled_by(new_rows.size, _ => List<LabRow>()), relisted = copy weeks
  for first, rows in new_rows {
    for row in rows {
      settled = rng.between(first, weeks.size - 1)
      for week in first..weeks.size {
        due = Cube { age: pick(edit rng, [7, 28, 56]), strength: none }
        cube = if week < settled { due } else { row.cube }
        if week == first {
          weeks[week].push(LabRow { ..row, cube })
        } else if week == settled or rng.chance(0.3) {
          relisted[week].push(LabRow { ..row.respelled(edit rng), cube })
        }
      }
    }
  }

  for week, rows in relisted {
    for row in rows { weeks[week].insert(rng.between(0, weeks[week].size), row) }
  }

  weeks.map(lab_file).map(file => if rng.chance(0.3) { reverse_columns(file) } else { copy file })
}

fn reverse_columns(file: Str) -> Text {
  file.lines().map(line => line.split(',').list().reversed().join(",")).join("\n")
}

pub fn decisions_file(decisions: [Decision]) -> Text {
  var text = "ref,part,date,tickets,action,samples,lowest\n"
  for row in decisions {
    loads = "{row.part},{row.date},{row.tickets.join(";")}"
    action = if row.is_removal { "removed" } else { "accepted" }
    allowance = if row.samples.is_empty() {
      ","
    } else {
      "{row.samples.join("; ")},{mpa(row.lowest)}"
    }

    text.add("{row.reference},{loads},{action},{allowance}\n")
  }

  text
}
