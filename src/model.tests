// A slow, plain statement of the rules in README.md and NOTES.md. It calls none of the program.
import ./sites { Decision, Load, Mix, Sample, Site }

// `loads` are in order of mix, date and time, and `run_of` numbers their runs in that order.
// Everything below names a load by its position there.
pub data Model {
  mixes: List<Mix>,
  loads: List<Load>,
  run_of: List<Int>,
  samples: List<Paired>,
  weak_groups: List<WeakGroup>,
  decisions: List<Decision>?,
}

// A sample, and the loads that it could be from. It `is_stray` if none is within one field of it.
pub data Paired {
  sample: Sample,
  candidates: List<Int>,
  is_contradicted: Bool,
  is_stray: Bool = false,
}

pub data WeakGroup { members: List<Paired>, mean: Int, first_run: Int, last_run: Int }

pub fn Model.new(site: Site) -> Model {
  loads = site.loads.sorted_by(load => {
    (site.mixes[load.mix].name.lower_ascii(), load.date[..], load.minute else 0)
  })

  var model = Model {
    mixes: site.mixes,
    loads,
    run_of: [],
    samples: [],
    weak_groups: [],
    decisions: site.decisions,
  }

  model.run_of = model.number_runs()
  model.samples = site.samples.map(sample => model.pair(sample))
  model.weak_groups = model.find_weak_groups()
  model
}

pub fn Model.all_loads(self) -> List<Int> { List.filled_by(@loads.size, at => at) }

pub fn Model.mix_of(self, load: Int) -> Mix { @mixes[@loads[load].mix] }

fn Model.number_runs(self) -> List<Int> {
  var numbers = List<Int>(), run = 0, start = 0
  for at, load in @loads {
    mix = @mix_of(at)
    with_this = @loads[start..at + 1]
    is_allowed = with_this.all(other => other.mix == load.mix and other.date == load.date)
      and with_this.size <= (mix.run_loads else 1000)
      and with_this.sum(other => other.litres) <= (mix.run_litres else 1_000_000)
    if not is_allowed and at > start {
      run += 1
      start = at
    }

    numbers.push(run)
  }

  numbers
}

fn fits(field: Str, logged: Str) -> Bool {
  field.is_empty() or matches(field.lower_ascii(), logged.lower_ascii())
}

fn matches(field: Str, logged: Str) -> Bool {
  if field.is_empty() { return logged.is_empty() }
  if field[0] == '*' and matches(field[1..], logged) { return true }
  if logged.is_empty() { return false }
  if field[0] == '*' { return matches(field, logged[1..]) }
  (field[0] == '?' or field[0] == logged[0]) and matches(field[1..], logged[1..])
}

// Whether two names of samples or parts are the same.
fn is_same(name: Str, other: Str) -> Bool { unpadded(name).equals_no_case_ascii(unpadded(other)) }

// Takes out one leading zero at a time.
fn unpadded(name: Str) -> Text {
  for at in 0..name.size - 1 {
    is_within_number = name[..at].trim_suffix(".").bytes.last() is some(byte) and byte.is_digit()
    if name[at] == '0' and name[at + 1].is_digit() and not is_within_number {
      return unpadded("{name[..at]}{name[at + 1..]}")
    }
  }

  name
}

fn Model.wrong_fields(self, sample: Sample, at: Int) -> Int {
  load = @loads[at]
  [
    fits(sample.ticket, load.ticket),
    fits(sample.date, load.date),
    fits(sample.mix, @mix_of(at).name),
  ].count(is_right => not is_right)
}

fn Model.pair(self, sample: Sample) -> Paired {
  fitting = @all_loads().filter(at => @wrong_fields(sample, at) == 0)
  if not fitting.is_empty() {
    return Paired { sample, candidates: fitting, is_contradicted: false }
  }

  near = @all_loads().filter(at => {
    @wrong_fields(sample, at) == 1 or sample.ticket.equals_no_case_ascii(@loads[at].ticket)
  })

  if not near.is_empty() {
    return Paired { sample, candidates: near, is_contradicted: true }
  }

  var stray = Paired { sample, candidates: [], is_contradicted: true, is_stray: true }
  if @is_failing(stray) { stray.candidates = @loads_for_stray(sample) }
  stray
}

fn Model.loads_for_stray(self, sample: Sample) -> List<Int> {
  sharing = @all_loads().filter(at => {
    legibly_fits(sample.ticket, @loads[at].ticket)
      or legibly_fits(sample.date, @loads[at].date)
      or legibly_fits(sample.mix, @mix_of(at).name)
  })

  if sharing.is_empty() { @all_loads() } else { sharing }
}

fn legibly_fits(field: Str, logged: Str) -> Bool {
  field.bytes.any(byte => byte.is_letter() or byte.is_digit()) and fits(field, logged)
}

pub fn Paired.is_surely(self, holds: fn(Int) -> Bool) -> Bool {
  not @is_contradicted and @candidates.all(holds)
}

fn Paired.crushed(self, from: Int, to: Int) -> List<Int> {
  @sample.cubes.filter(cube => from <= cube.age <= to).filter_map(cube => cube.strength)
}

fn Paired.has_cube_due(self, mix: Mix) -> Bool {
  @sample.cubes.any(cube => mix.final_age <= cube.age <= mix.latest_age and cube.strength is none)
}

pub fn Paired.goes_by_weakest(self, mix: Mix) -> Bool {
  final = @crushed(mix.final_age, mix.latest_age).sorted()
  not final.is_empty() and final[final.size - 1] > 2 * final[0]
}

fn Paired.so_far(self, mix: Mix) -> Int? {
  final = @crushed(mix.final_age, mix.latest_age)
  if final.is_empty() or @goes_by_weakest(mix) { final.min() } else { final.sum() / final.size }
}

fn Paired.fails_so_far(self, mix: Mix) -> Bool {
  @so_far(mix) is some(strength) and strength < mix.min_result
}

pub fn Paired.result(self, mix: Mix) -> Int? {
  final = @crushed(mix.final_age, mix.latest_age)
  if final.size < mix.cubes or @has_cube_due(mix) { none } else { @so_far(mix) }
}

pub fn Paired.is_awaited(self, mix: Mix) -> Bool {
  @result(mix) is none and (@has_cube_due(mix) or @crushed(mix.latest_age + 1, 1000).is_empty())
}

pub fn Paired.fails_as(self, mix: Mix) -> Bool {
  @fails_so_far(mix)
    or @crushed(mix.latest_age + 1, 1000).any(strength => strength < mix.min_result)
}

// What it stands for in a group, if it may stand in one.
fn Paired.figure(self, mix: Mix) -> Int? {
  if @result(mix) is not none { return @result(mix) }
  if @is_awaited(mix) and not @fails_as(mix) { return none }
  if @fails_so_far(mix) { @so_far(mix) } else { @crushed(mix.latest_age + 1, 1000).min() }
}

pub fn Model.is_failing(self, paired: Paired) -> Bool {
  named = @mixes.filter(mix => fits(paired.sample.mix, mix.name))
  var possible = paired.candidates.map(at => @mix_of(at))
  if paired.is_stray {
    possible = if named.is_empty() {
      @loads_for_stray(paired.sample).map(at => @mix_of(at))
    } else {
      named
    }
  } else if not possible.any(mix => named.has(mix)) {
    possible.extend(named)
  }

  possible.any(mix => paired.fails_as(mix))
}

fn Model.is_spare(self, paired: Paired) -> Bool {
  @is_above(paired, (other, mix) => other.result(mix))
}

fn Model.is_above_a_failure(self, paired: Paired) -> Bool {
  @is_above(paired, (other, mix) => if other.fails_as(mix) { other.figure(mix) } else { none })
}

// Its result is above this figure of a sample that's certainly from one of its candidates.
fn Model.is_above(self, paired: Paired, figure: fn(Paired, Mix) -> Int?) -> Bool {
  var is_earlier = true
  for other in @samples {
    if other == paired { is_earlier = false }
    [load] = other.candidates else continue
    if other.is_contradicted or not paired.candidates.has(load) { continue }
    own = paired.result(@mix_of(load)) else continue
    theirs = figure(other, @mix_of(load)) else continue
    if theirs < own or (theirs == own and is_earlier) { return true }
  }

  false
}

fn subsets(items: [Paired], size: Int) -> List<List<Paired>> {
  if size == 0 { return [[]] }
  first = items.first() else return []
  subsets(items[1..], size - 1).map(rest => [first] + rest) + subsets(items[1..], size)
}

// Tries every two loads of a mix as the ends of a group, with every choice of results.
fn Model.find_weak_groups(self) -> List<WeakGroup> {
  var found = List<WeakGroup>()
  for first in 0..@loads.size {
    mix = @mix_of(first)
    rule = mix.group else continue
    for last in first..@loads.size {
      if @mix_of(last) != mix { continue }
      between = @samples.filter(paired => {
        paired.figure(mix) is not none and paired.candidates.any(at => first <= at <= last)
      })

      trapped = between.filter(paired => {
        paired.result(mix) is not none
          and paired.is_surely(at => first < at < last)
          and not @is_spare(paired)
          and not @is_above_a_failure(paired)
      })

      for members in subsets(between, rule.size) {
        has_ends = members.any(head => {
          head.candidates.has(first)
            and members.any(tail => tail != head and tail.candidates.has(last))
        })

        mean = members.filter_map(paired => paired.figure(mix)).sum() / rule.size
        if has_ends and trapped.all(paired => members.has(paired)) and mean < rule.min_mean {
          found.push(WeakGroup {
            members,
            mean,
            first_run: @run_of[first],
            last_run: @run_of[last],
          })
        }
      }
    }
  }

  found
}

// These are about the run that a load is in.
pub fn Model.possible_samples(self, load: Int) -> List<Paired> {
  @samples.filter(paired => paired.candidates.any(at => @run_of[at] == @run_of[load]))
}

pub fn Model.is_own_sample(self, load: Int, paired: Paired) -> Bool {
  paired.is_surely(at => @run_of[at] == @run_of[load])
}

pub fn Model.counts_for(self, load: Int, paired: Paired) -> Bool {
  mix = @mix_of(load)
  @is_own_sample(load, paired) and (paired.result(mix) is not none or paired.is_awaited(mix))
}

pub fn Model.counted(self, load: Int) -> Int { @samples.count(paired => @counts_for(load, paired)) }

pub fn Model.run_litres(self, load: Int) -> Int {
  @all_loads().filter(at => @run_of[at] == @run_of[load]).sum(at => @loads[at].litres)
}

pub fn Model.needed(self, load: Int) -> Int {
  most = @mix_of(load).run_litres else return 1
  var samples = 1
  while samples * most < @run_litres(load) { samples += 1 }
  samples
}

pub fn Model.is_sampled(self, load: Int) -> Bool { @counted(load) >= @needed(load) }

pub fn Model.weak_groups_around(self, load: Int) -> List<WeakGroup> {
  @weak_groups.filter(group => group.first_run <= @run_of[load] <= group.last_run)
}

// How many results the mix has, if that's too few for a group and this run needs one.
pub fn Model.too_few_results(self, load: Int) -> Int? {
  mix = @mix_of(load)
  rule = try mix.group
  results = @samples.count(paired => {
    paired.result(mix) is not none
      and paired.is_surely(at => @mix_of(at) == mix)
      and not @is_spare(paired)
  })

  needs_group = @possible_samples(load).any(paired => {
    paired.result(mix) is some(result) and result < rule.min_mean
  })

  if needs_group and results < rule.size { results } else { none }
}

pub const worst_first: List<Text> = [
  "in doubt", "undersampled", "awaiting results", "closed", "supported",
]

pub const closed = 3
pub const supported = 4

// A position in `worst_first`, before any decision.
pub fn Model.status_of(self, load: Int) -> Int {
  possible = @possible_samples(load)
  if possible.any(paired => @is_failing(paired)) { return 0 }
  if not @weak_groups_around(load).is_empty() { return 0 }
  if not @is_sampled(load) { return 1 }
  if possible.any(paired => paired.is_awaited(@mix_of(load))) { return 2 }
  if @too_few_results(load) is not none { 2 } else { supported }
}

fn Model.is_sound(self, paired: Paired, mix: Mix) -> Bool {
  not @is_failing(paired)
    and paired.result(mix) is some(result)
    and result >= mix.min_result
    and result >= (mix.group?.min_mean else 0)
}

fn Model.is_against(self, load: Int, paired: Paired) -> Bool {
  mix = @mix_of(load)
  not @is_sound(paired, mix) and paired.candidates.any(other => {
    between = @all_loads().filter(at => min(load, other) <= at <= max(load, other))
    @run_of[other] == @run_of[load]
      or between.all(at => @mix_of(at) == mix and not @weak_groups_around(at).is_empty())
  })
}

// The samples against the load that the row doesn't cover.
pub fn Model.uncovered(self, row: Decision, load: Int) -> List<Paired> {
  @samples.filter(paired => {
    is_covered = row.samples.any(name => is_same(name, paired.sample.name))
      and paired.crushed(@mix_of(load).final_age, 1000).all(strength => strength >= row.lowest)
    @is_against(load, paired) and not is_covered
  })
}

pub fn Model.names(self, row: Decision, part: Str, load: Int) -> Bool {
  is_same(row.part, part)
    and row.date == @loads[load].date
    and row.tickets.any(ticket => ticket.equals_no_case_ascii(@loads[load].ticket))
}

pub fn Model.status_in(self, part: Str, load: Int) -> Int {
  status = @status_of(load)
  rows = @decisions else return status
  is_closed = rows.any(row => {
    @names(row, part, load)
      and (row.is_removal or (status != supported and @uncovered(row, load).is_empty()))
  })

  if is_closed { closed } else { status }
}

pub data Part { name: Text, status: Int, loads: List<Int> }

// The worst come first.
pub fn Model.parts(self) -> List<Part> {
  var found = List<Part>()
  for name in @loads.flat_map(load => load.parts) {
    if found.any(part => is_same(part.name, name)) { continue }
    loads = @all_loads().filter(at => @loads[at].parts.any(other => is_same(other, name)))
    status = loads.map(at => @status_in(name, at)).min() else panic("the part has a load")
    found.push(Part { name, status, loads })
  }

  found.sorted_by(part => (part.status, part.name.lower_ascii()))
}
