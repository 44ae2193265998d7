// The samples depend on the rows and their order, and not on where one report ends.
part of lab

// A sample, with the keys of its cubes' names.
spec data Kept { name: UnpaddedName, label: Label, keys: List<Text>, cubes: List<Cube> }

spec fn Entry.kept(self) -> Kept {
  Kept { name: @name, label: @label, keys: @cubes.keys(), cubes: @cubes.values() }
}

// What the register holds, as plain lists.
spec fn Register.record(self) -> [Kept] {
  opaque

  claim result.size == @entries.size
  claim every at in 0..@entries.size { result[at] == @entries.value_at(at).kept() }

  @entries.values().map(entry => entry.kept())
}

spec fn with_row(record: [Kept], cells: Cells) -> [Kept] {
  opaque

  label = label_of(cells) else return record
  with_listing(
    record,
    UnpaddedName(Name(cells.sample)),
    label,
    UnpaddedName(Name(cells.cube)).key,
    cube_of(cells),
  )
}

// A new sample or cube goes last. A known one keeps its place, and a sample its spelling and label.
spec fn with_listing(
  record: [Kept],
  name: UnpaddedName,
  label: Label,
  key: Text,
  cube: Cube,
) -> [Kept] {
  if record.find_where(kept => kept.name.key == name.key) is some(at) {
    record.with_item_at(at, with_cube(record[at], key, cube))
  } else {
    record + [Kept { name, label, keys: [key], cubes: [cube] }]
  }
}

spec fn with_cube(kept: Kept, key: Text, cube: Cube) -> Kept {
  if kept.keys.find(key) is some(at) and at < kept.cubes.size {
    Kept { ..kept, cubes: kept.cubes.with_item_at(at, cube) }
  } else {
    Kept { ..kept, keys: kept.keys + [key], cubes: kept.cubes + [cube] }
  }
}

spec fn with_rows(record: [Kept], rows: [Cells]) -> [Kept] {
  last = rows.last() else return record
  with_row(with_rows(record, rows[..rows.size - 1]), last)
}

// Reading two reports in turn leaves just what reading one with all their rows does.
pub proof fn cutting_changes_nothing(record: [Kept], first: [Cells], second: [Cells]) {
  claim with_rows(with_rows(record, first), second) == with_rows(record, first + second)

  if second.size > 0 {
    cutting_changes_nothing(record, first, second[..second.size - 1])
  }
}

proof fn one_more_row(record: [Kept], rows: [Row<Cells>], at: Int) {
  require 0 <= at < rows.size
  claim with_rows(record, rows[..at + 1].map(row => row.cells))
    == with_row(with_rows(record, rows[..at].map(row => row.cells)), rows[at].cells)
}

proof fn one_entry_changes(
  before: Register,
  after: Register,
  name: UnpaddedName,
  label: Label,
  key: Text,
  cube: Cube,
) {
  spec at = before.entries.position(name.key) else before.entries.size

  require after.entries.size == max(before.entries.size, at + 1)
  require every other in 0..before.entries.size {
    other == at or identical(after.entries.value_at(other), before.entries.value_at(other))
  }

  require if at < before.entries.size {
    after.entries.value_at(at).kept() == with_cube(before.entries.value_at(at).kept(), key, cube)
  } else {
    after.entries.value_at(at).kept() == Kept { name, label, keys: [key], cubes: [cube] }
  }

  claim after.record() == with_listing(before.record(), name, label, key, cube)
}
