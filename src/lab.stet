// The laboratory's reports, each of which has a row for each cube that it lists.
part proofs/cutting

import csv
import ./labels { Label, Reading }
import ./mixes { Days, Strength }
import ./names { Name, UnpaddedName }
import ./sheet { Row }
import ./strength { Cube }

// The cubes that were cast together from one truck.
pub data Sample { name: UnpaddedName, label: Label, cubes: List<Cube> }

data Cells {
  sample: Text,
  cube: Text,
  ticket: Text,
  date: Text,
  mix: Text,
  age: Days,
  strength: Strength?,
}

Cells is csv.Csv

// All that the reports have said so far. Samples and cubes are kept by the keys of their names, in
// the order that they first appeared.
pub type Register { entries: Map<Text, Entry> }
  claim every key, entry in @entries { entry.name.key == key }

data Entry { name: UnpaddedName, label: Label, cubes: Map<Text, Cube> }

pub fn Register.new() -> Register {
  claim result.entries.is_empty()

  Register { entries: Map() }
}

// Reads the next report. A cube that an earlier one listed as due is brought up to date.
pub fn Register.read(edit self, text: Str) {
  claim if succeeds and sheet.read<Cells>(text) returns rows { @follows(old self, rows) }

  // The outcome depends only on the rows' cells, so it's the same wherever a report is cut.
  claim if succeeds and sheet.read<Cells>(text) returns rows {
    @record() == with_rows((old self).record(), rows.map(row => row.cells))
  }

  // No later report can hide a result.
  claim every id: CubeId {
    if (old self).cube(id)?.strength is not none { @cube(id) == (old self).cube(id) }
  }

  earlier_samples = @entries.size
  var cube_lines = Map<CubeId, Int>()
  rows = sheet.read<Cells>(text)
  for at, row in rows {
    invariant @follows(old self, rows[..at])
    invariant @record() == with_rows((old self).record(), rows[..at].map(done => done.cells))
    invariant every id: CubeId {
      cube_lines.has(id) == any done in rows[..at] { id_of(done.cells) == id }
    }

    invariant every id: CubeId {
      if (old self).cube(id)?.strength is not none { @cube(id) == (old self).cube(id) }
    }

    name = UnpaddedName(row.name("sample", row.cells.sample))
    cube = UnpaddedName(row.name("cube", row.cells.cube))
    if cube_lines.put(CubeId { sample: name.key, cube: cube.key }, row.line) is some(first_line) {
      fail row.mistake("cube {cube.text} of sample {name.text} is already on line {first_line}")
    }

    @add(row, name, cube, earlier_samples)
    proof one_more_row((old self).record(), rows, at)
  }
}

// The first `earlier_samples` entries are from earlier reports.
fn Register.add(
  edit self,
  row: Row<Cells>,
  name: UnpaddedName,
  cube: UnpaddedName,
  earlier_samples: Int,
) {
  proved require name == UnpaddedName(Name(row.cells.sample))
    and cube == UnpaddedName(Name(row.cells.cube))
  spec own = CubeId { sample: name.key, cube: cube.key }
  claim if succeeds { @cube(own) == cube_of(row.cells) }
  claim every id: CubeId {
    if id != own or (old self).cube(id)?.strength is not none { @cube(id) == (old self).cube(id) }
  }

  claim if succeeds {
    @cube_count() == (old self).cube_count() + if (old self).cube(own) is none { 1 } else { 0 }
  }

  claim if succeeds { @record() == with_row((old self).record(), row.cells) }

  label = label_of(row.cells)
    else fail row.mistake("date: must be a date such as 2027-03-01, or 2027-03-0? if it's smudged")
  at = @entries.position_or_insert(name.key, Entry { name, label, cubes: Map() })
  edit entry = @entries.value_at(at)
  if not entry.label.reads_like(label) {
    place = if at < earlier_samples { "in an earlier file" } else { "on an earlier line" }
    fail row.mistake("sample {name.text} has another ticket, date or mix {place}")
  }

  entry.update(row, name, cube)

  // The count only changes by this sample's new cube.
  prove @cube_count() - @entries.value_at(at).cubes.size
    == (old self).cube_count() - ((old @entries).get(name.key)?.cubes.size else 0)

  proof one_entry_changes(old self, self, name, label, cube.key, cube_of(row.cells))
}

// A cube is only crushed once. To replace its result would drop it unseen, even a failure.
fn Entry.update(edit self, row: Row<Cells>, name: UnpaddedName, cube: UnpaddedName) {
  claim if succeeds {
    @kept() == with_cube((old self).kept(), cube.key, cube_of(row.cells))
  }

  claim @name == old @name and @label == old @label
  claim if succeeds { @cubes.get(cube.key) == cube_of(row.cells) }
  claim if succeeds {
    @cubes.size == (old @cubes).size + if (old @cubes).has(cube.key) { 0 } else { 1 }
  }

  claim every key: Text {
    if key != cube.key or (old @cubes).get(key)?.strength is not none {
      @cubes.get(key) == (old @cubes).get(key)
    }
  }

  listed = Cube { age: row.cells.age, strength: row.cells.strength }
  edit known = @cubes.get_or_insert(cube.key, listed)
  if known.strength is some(strength) and known != listed {
    measured = "{strength.text().without_trailing_zeros()} on day {known.age}"
    fail row.mistake(
      "cube {cube.text} of sample {name.text} gave {measured} in an earlier file, which a later one can't change"
    )
  }

  known = listed
}

pub fn Register.samples(self) -> List<Sample> {
  // No sample is there twice, and between them they have every cube once.
  claim result.all_distinct(sample => sample.name.key)
  claim result.sum(sample => sample.cubes.size) == @cube_count()
  claim result.size == @record().size and every at, kept in @record() {
    result[at].name == kept.name
      and result[at].label == kept.label
      and result[at].cubes == kept.cubes
  }

  claim every id: CubeId {
    if @cube(id) is some(cube) {
      any sample in result { sample.name.key == id.sample and sample.cubes.has(cube) }
    }
  }

  @entries.values().map(entry => {
    Sample { name: entry.name, label: entry.label, cubes: entry.cubes.values() }
  })
}

// The keys of a cube's sample and of its own name.
data CubeId { sample: Text, cube: Text }

spec fn id_of(cells: Cells) -> CubeId {
  CubeId { sample: UnpaddedName(Name(cells.sample)).key, cube: UnpaddedName(Name(cells.cube)).key }
}

spec fn cube_of(cells: Cells) -> Cube { Cube { age: cells.age, strength: cells.strength } }

spec fn Register.cube(self, id: CubeId) -> Cube? {
  (try @entries.get(id.sample)).cubes.get(id.cube)
}

spec fn Register.cube_count(self) -> Int { @entries.values().sum(entry => entry.cubes.size) }

// Each row's cube is as that row gives it, the others are as they were, and only new ones add to
// the count.
spec fn Register.follows(self, before: Register, rows: [Row<Cells>]) -> Bool {
  (every row in rows { @cube(id_of(row.cells)) == cube_of(row.cells) })
    and (every id: CubeId {
      @cube(id) == before.cube(id) or any row in rows { id_of(row.cells) == id }
    })
    and @cube_count()
      == before.cube_count() + rows.count(row => before.cube(id_of(row.cells)) is none)
}

// Returns none if the date can't be read.
fn label_of(cells: Cells) -> Label? {
  date = try labels.read_date(cells.date)
  Label { ticket: Reading(cells.ticket), date, mix: Reading(cells.mix) }
}
