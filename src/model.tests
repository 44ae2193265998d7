// A slow, plain statement of the rules in README.md and NOTES.md. It calls none of the program.

// Mix 1 has runs of 2 loads. Mix 2 has runs of 16 m3, and any 2 results in a row must average 45.
pub const rules = """
  mix,run_loads,run_m3,final_age,latest_age,cubes,min_result,consecutive,min_mean
  M1,2,,28,30,1,30,,
  M2,,16,28,30,1,40,2,45
  """

pub type OneOrTwo = Int where 1 <= it <= 2
pub type Ticket = Int where 0 <= it <= 7
pub type PartNumber = Int where 0 <= it <= 4

pub table Age | days: Int {
  on_time     | 28
  last_day    | 30
  early       | 27
  late        | 31
}

pub table Reached | mpa: Int {
  high            | 50
  at_mean         | 45
  at_40           | 40
  at_30           | 30
  low             | 29
}

// A load's ticket is its position in the log. In a label, none is a smudge.
pub data Load { day: OneOrTwo, mix: OneOrTwo, is_big: Bool, part: PartNumber, also: PartNumber? }
pub data Cube { age: Age, strength: Reached? }
pub data Sample { ticket: Ticket?, day: OneOrTwo?, mix: OneOrTwo?, cube: Cube, second: Cube? }
pub data Site { loads: [Load; 7], samples: [Sample; 5] }

fn Load.m3(self) -> Int {
  if @is_big { 8 } else { 4 }
}

fn Sample.cubes(self) -> List<Cube> {
  if @second is some(cube) { [@cube, cube] } else { [@cube] }
}

fn field(prefix: Str, number: Int?) -> Text {
  if number is some(digit) { "{prefix}{digit}" } else { "{prefix}?" }
}

pub fn Site.log(self) -> Text {
  var text = "ticket,date,mix,m3,parts\n"
  for ticket, load in @loads {
    parts = "P{load.part};P{load.also else load.part}"
    text.add("T{ticket},2027-03-0{load.day},M{load.mix},{load.m3()},{parts}\n")
  }

  text
}

pub fn Site.lab_report(self) -> Text {
  var text = "sample,cube,ticket,date,mix,age,strength\n"
  for at, sample in @samples {
    label = "{field("T", sample.ticket)},{field("2027-03-0", sample.day)},{field("M", sample.mix)}"
    for number, cube in sample.cubes() {
      strength = if cube.strength is some(reached) { "{reached.mpa}" } else { "" }
      text.add("S{at},{number},{label},{cube.age.days},{strength}\n")
    }
  }

  text
}

const tickets: List<Int> = [0, 1, 2, 3, 4, 5, 6]

// Numbers the runs so that a mix's later runs have higher numbers.
fn Site.run_of(self, ticket: Int) -> Int {
  load = @loads[ticket]
  var run = 0, count = 0, m3 = 0
  for other in @loads[..ticket + 1] {
    if other.day != load.day or other.mix != load.mix { continue }
    is_full = if load.mix == 1 { count == 2 } else { m3 + other.m3() > 16 }
    if is_full {
      run += 1
      count = 0
      m3 = 0
    }

    count += 1
    m3 += other.m3()
  }

  load.mix * 100 + load.day * 10 + run
}

fn Site.with_wrong_fields(self, sample: Sample, wrong: Int) -> List<Int> {
  tickets.filter(ticket => {
    load = @loads[ticket]
    fields: [(Int?, Int); 3] = [
      (sample.ticket, ticket),
      (sample.day, load.day),
      (sample.mix, load.mix),
    ]
    fields.count(((read, logged)) => read is some(value) and value != logged) == wrong
  })
}

fn Site.candidates(self, sample: Sample) -> List<Int> {
  fitting = @with_wrong_fields(sample, 0)
  if not fitting.is_empty() { return fitting }
  near = @with_wrong_fields(sample, 1)
  tickets.filter(ticket => near.has(ticket) or sample.ticket == ticket)
}

fn Site.is_surely(self, sample: Sample, holds: fn(Int) -> Bool) -> Bool {
  fitting = @with_wrong_fields(sample, 0)
  not fitting.is_empty() and fitting.all(holds)
}

fn Sample.crushed(self, ages: [Age]) -> List<Int> {
  @cubes().filter(cube => ages.has(cube.age)).filter_map(cube => cube.strength?.mpa)
}

fn Sample.has_cube_due(self) -> Bool {
  @cubes().any(cube => cube.age is :on_time | :last_day and cube.strength is none)
}

// In tenths, which is exact for one or two cubes.
fn Sample.result(self) -> Int? {
  final = @crushed([:on_time, :last_day])
  if final.is_empty() or @has_cube_due() { none } else { final.sum() * 10 / final.size }
}

fn Sample.is_awaited(self) -> Bool {
  @result() is none and (@has_cube_due() or @crushed([:late]).is_empty())
}

fn Sample.fails_as(self, mix: Int) -> Bool {
  minimum = if mix == 1 { 30 } else { 40 }
  final = @crushed([:on_time, :last_day])
  final.sum() < minimum * final.size or @crushed([:late]).any(mpa => mpa < minimum)
}

fn Site.is_failing(self, sample: Sample) -> Bool {
  @candidates(sample).any(ticket => sample.fails_as(@loads[ticket].mix))
    or (sample.mix is some(mix) and sample.fails_as(mix))
}

fn Site.order_of(self, ticket: Int) -> Int { @run_of(ticket) * 10 + ticket }

fn Site.is_surely_of_mix_2(self, sample: Sample) -> Bool {
  sample.result() is not none and @is_surely(sample, ticket => @loads[ticket].mix == 2)
}

// Whether two results of mix 2 that average under 45 could lie around this run, with none between.
fn Site.is_in_weak_pair(self, run: Int) -> Bool {
  for first_at, first in @samples {
    for second_at, second in @samples {
      total = (first.result() else continue) + (second.result() else continue)
      if first_at == second_at or total >= 900 { continue }
      for a in @candidates(first) {
        for b in @candidates(second) {
          if @loads[a].mix != 2 or @order_of(a) > @order_of(b) { continue }
          is_parted = @samples.any(other => {
            other.result() is not none
              and @is_surely(other, ticket => @order_of(a) < @order_of(ticket) < @order_of(b))
          })

          if @run_of(a) <= run <= @run_of(b) and not is_parted { return true }
        }
      }
    }
  }

  false
}

const worst_first: List<Text> = ["in doubt", "undersampled", "awaiting results", "supported"]

fn Site.status_of_load(self, ticket: Int) -> Int {
  run = @run_of(ticket)
  possible = @samples.filter(sample => @candidates(sample).any(other => @run_of(other) == run))
  own = @samples.filter(sample => @is_surely(sample, other => @run_of(other) == run))
  is_too_soon = @loads[ticket].mix == 2
    and @samples.count(sample => @is_surely_of_mix_2(sample)) < 2
    and possible.any(sample => sample.result() is some(tenths) and tenths < 450)

  if possible.any(sample => @is_failing(sample)) or @is_in_weak_pair(run) { return 0 }
  if not own.any(sample => sample.result() is not none or sample.is_awaited()) { return 1 }
  if possible.any(sample => sample.is_awaited()) or is_too_soon { return 2 }
  3
}

// The report's line for each part, such as "P1: supported".
pub fn Site.part_lines(self) -> List<Text> {
  var found = List<(Int, Int)>()
  for part in 0..=4 {
    inside = tickets.filter(ticket => @loads[ticket].part == part or @loads[ticket].also == part)
    if inside.map(ticket => @status_of_load(ticket)).min() is some(worst) {
      found.push((worst, part))
    }
  }

  found.sorted().map(((status, part)) => "P{part}: {worst_first[status]}")
}
