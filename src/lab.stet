// The laboratory's reports, each of which has a row for each cube that it lists.
import csv
import ./labels { Label, Reading }
import ./mixes { Days, Strength }
import ./sheet { Name, Row }
import ./strength { Cube }

// The cubes that were cast together from one truck.
pub data Sample { name: Name, label: Label, cubes: List<Cube> }

data Cells {
  sample: Text,
  cube: Text,
  ticket: Text,
  date: Text,
  mix: Text,
  age: Days,
  strength: Strength?,
}

Cells is csv.Csv

// All that the reports have said so far. Samples and cubes are kept by the keys of their names, in
// the order that they first appeared.
pub type Register { entries: Map<Text, Entry> }
  claim every key, entry in @entries { entry.name.key == key }

data Entry { name: Name, label: Label, cubes: Map<Text, Cube> }

pub fn Register.new() -> Register { Register { entries: Map() } }

// Reads the next report. A cube that an earlier one listed as due is brought up to date.
pub fn Register.read(edit self, text: Str) {
  // The first report adds as many cubes as it has rows.
  claim if succeeds and (old @entries).is_empty() and sheet.read<Cells>(text) returns rows {
    @cube_count() == rows.size
  }

  earlier_samples = @entries.size
  var cube_lines = Map<(Text, Text), Int>()
  for row in sheet.read<Cells>(text) {
    name = row.name("sample", row.cells.sample)
    cube = row.name("cube", row.cells.cube)
    first_line = cube_lines.get_or_insert((name.key, cube.key), row.line)
    if first_line != row.line {
      fail row.mistake("cube {cube.text} of sample {name.text} is already on line {first_line}")
    }

    label = read_label(row)
    at = @entries.position_or_insert(name.key, Entry { name, label, cubes: Map() })
    edit entry = @entries.value_at(at)
    if not entry.label.reads_like(label) {
      place = if at < earlier_samples { "in an earlier file" } else { "on an earlier line" }
      fail row.mistake("sample {name.text} has another ticket, date or mix {place}")
    }

    // A cube is only crushed once. To replace its result would drop it unseen, even a failure.
    listed = Cube { age: row.cells.age, strength: row.cells.strength }
    edit known = entry.cubes.get_or_insert(cube.key, listed)
    if known.strength is some(strength) and known != listed {
      measured = "{strength.text().without_trailing_zeros()} on day {known.age}"
      fail row.mistake(
        "cube {cube.text} of sample {name.text} gave {measured} in an earlier file, which a later one can't change"
      )
    }

    known = listed
  }
}

pub fn Register.samples(self) -> List<Sample> {
  // No sample is there twice, and between them they have every cube once.
  claim result.all_distinct(sample => sample.name.key)
  claim result.sum(sample => sample.cubes.size) == @cube_count()

  @entries.map((_, entry) => {
    Sample { name: entry.name, label: entry.label, cubes: entry.cubes.values() }
  })
}

spec fn Register.cube_count(self) -> Int { @entries.values().sum(entry => entry.cubes.size) }

fn read_label(row: Row<Cells>) -> Label {
  date = labels.read_date(row.cells.date)
    else fail row.mistake("date: must be a date such as 2027-03-01, or 2027-03-0? if it's smudged")
  Label { ticket: Reading(row.cells.ticket), date, mix: Reading(row.cells.mix) }
}
