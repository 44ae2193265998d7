// The project's rules for each mix, and the file that supplies them.
import csv
import ./labels { names_only_itself }
import ./names { Name }
import ./sheet { Mistake, Row }

// The upper limits are far above anything real. They keep totals from overflowing.
pub type Mpa = Decimal(2)
pub type Strength = Mpa where 0 <= it <= 100_000
pub type CubicMetres = Decimal(3)
pub type Volume = CubicMetres where 0 < it <= 100_000
pub type Count = Int where 1 <= it <= 100_000
pub type Days = Int where 0 <= it <= 100_000

pub data Mix { name: Name, run_limit: RunLimit, final: FinalTest, consecutive: Consecutive? }

// The most concrete that one sample may stand for. A limit that's none doesn't apply.
pub data RunLimit { loads: Count?, volume: Volume? }

// A sample needs this many cubes, crushed between these ages, whose result reaches `min_result`.
pub data FinalTest { age: Days, latest_age: Days, cubes: Count, min_result: Strength }
  where age <= latest_age

// Any `size` results in a row need a mean of at least `min_mean`.
pub data Consecutive { size: Count, min_mean: Strength } where size >= 2

data Cells {
  mix: Text,
  run_loads: Count?,
  run_m3: Volume?,
  final_age: Days,
  latest_age: Days,
  cubes: Count,
  min_result: Strength,
  consecutive: Count?,
  min_mean: Strength?,
}

Cells is csv.Csv

// Reads the rules file, and returns each mix by its name's key.
pub fn read(text: Str) -> Map<Text, Mix> {
  claim if succeeds { are_keyed_by_name(result) }

  // A label that spells a mix right can't be taken for another.
  claim if succeeds {
    every key, _ in result { names_only_itself(key) }
  }

  var mixes = Map<Text, Mix>()
  for row in sheet.read<Cells>(text) {
    mix = read_mix(row)
    if mixes.has(mix.name.key) { fail row.mistake("mix {mix.name.text} already has rules") }
    mixes[mix.name.key] = mix
  }

  mixes
}

// So no two mixes share a name.
pub spec fn are_keyed_by_name(mixes: Map<Text, Mix>) -> Bool {
  every key, mix in mixes { mix.name.key == key }
}

fn read_mix(row: Row<Cells>) -> Mix {
  cells = row.cells
  if cells.latest_age < cells.final_age { fail row.mistake("latest_age is less than final_age") }

  Mix {
    name: labels.read_name(row, "mix", cells.mix),
    run_limit: RunLimit { loads: cells.run_loads, volume: cells.run_m3 },
    final: FinalTest {
      age: cells.final_age,
      latest_age: cells.latest_age,
      cubes: cells.cubes,
      min_result: cells.min_result,
    },
    consecutive: read_consecutive(row),
  }
}

fn read_consecutive(row: Row<Cells>) -> Consecutive? {
  match (row.cells.consecutive, row.cells.min_mean) {
    (none, none) => none
    (some(size), some(min_mean)) => {
      if size < 2 { fail row.mistake("consecutive has to be 2 or more") }
      Consecutive { size, min_mean }
    }
    else => fail row.mistake("give both consecutive and min_mean, or neither")
  }
}
