// The laboratory's report, which has a row for each cube.
import csv
import ./labels { Label, Reading }
import ./mixes { Days, Strength }
import ./sheet { Name, Row }
import ./strength { Cube }

// The cubes that were cast together from one truck.
pub data Sample { name: Name, label: Label, cubes: List<Cube> }

data Cells {
  sample: Text,
  cube: Text,
  ticket: Text,
  date: Text,
  mix: Text,
  age: Days,
  strength: Strength?,
}

Cells is csv.Csv

// Returns the samples in the order that they first appear.
pub fn read(text: Str) -> List<Sample> {
  // No sample is there twice, and between them they have as many cubes as the file has rows.
  claim if succeeds { result.all_distinct(sample => sample.name.key) }
  claim if succeeds and sheet.read<Cells>(text) returns rows {
    result.sum(sample => sample.cubes.size) == rows.size
  }

  var samples = Map<Text, Sample>(), cube_lines = Map<(Text, Text), Int>()
  for at, row in sheet.read<Cells>(text) {
    invariant every key, sample in samples { sample.name.key == key }
    invariant samples.values().sum(sample => sample.cubes.size) == at

    name = row.name("sample", row.cells.sample)
    cube = row.name("cube", row.cells.cube)
    first_line = cube_lines.get_or_insert((name.key, cube.key), row.line)
    if first_line != row.line {
      fail row.mistake("cube {cube.text} of sample {name.text} is already on line {first_line}")
    }

    label = read_label(row)
    edit sample = samples.get_or_insert(name.key, Sample { name, label, cubes: [] })
    if not sample.label.reads_like(label) {
      fail row.mistake("sample {name.text} has another ticket, date or mix on an earlier line")
    }

    sample.cubes.push(Cube { age: row.cells.age, strength: row.cells.strength })
  }

  samples.values()
}

fn read_label(row: Row<Cells>) -> Label {
  date = labels.read_date(row.cells.date)
    else fail row.mistake("date: must be a date such as 2027-03-01, or 2027-03-0? if it's smudged")
  Label { ticket: Reading(row.cells.ticket), date, mix: Reading(row.cells.mix) }
}
