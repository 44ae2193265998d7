// The site's log of truckloads.
import csv
import time { Date, TimeOfDay }
import ./labels
import ./mixes { Mix, Volume }
import ./names { Name, UnpaddedName }
import ./sheet { Mistake, Row }

pub data Load {
  ticket: Name,
  date: Date,
  time: TimeOfDay?,
  mix: Mix,
  volume: Volume,
  parts: List<UnpaddedName>,
}

data Cells { ticket: Text, date: Date, time: Text?, mix: Text, m3: Volume, parts: Text }

Cells is csv.Csv

// Reads the log, and returns its loads by mix, and for each mix in the order they were delivered.
pub fn read(text: Str, known_mixes: Map<Text, Mix>) -> List<Load> {
  claim if succeeds and mixes.are_keyed_by_name(known_mixes) { are_in_order(result) }

  // No load is there twice, and there are as many as the file has rows.
  claim if succeeds { result.all_distinct(load => (load.ticket.key, load.date)) }
  claim if succeeds and read_rows(text) returns rows { result.size == rows.size }

  // A label that spells a ticket right can't be taken for another.
  claim if succeeds {
    every load in result { labels.names_only_itself(load.ticket.key) }
  }

  // The report shows a load under its parts, so one with none would be dropped.
  claim if succeeds {
    every load in result { load.parts.size > 0 }
  }

  var loads = List<Load>()
  var ticket_lines = Map<(Text, Date), Int>(), timed_pours = Map<(Text, Date), Bool>()
  for at, row in read_rows(text) {
    invariant loads.size == at and loads.all_distinct(load => (load.ticket.key, load.date))
    invariant every load in loads { ticket_lines.has((load.ticket.key, load.date)) }
    invariant if mixes.are_keyed_by_name(known_mixes) {
      every load in loads { known_mixes.get(load.mix.name.key) == load.mix }
    }

    load = read_load(row, known_mixes)
    if ticket_lines.get((load.ticket.key, load.date)) is some(first_line) {
      fail row.mistake("ticket {load.ticket.text} of {load.date} is already on line {first_line}")
    }

    ticket_lines[(load.ticket.key, load.date)] = row.line

    // Loads with and without a time can't be put in order.
    has_time = load.time is not none
    if timed_pours.get_or_insert((load.mix.name.key, load.date), has_time) != has_time {
      fail row.mistake("give a time for all loads of {load.mix.name.text} on {load.date}, or none")
    }

    loads.push(load)
  }

  // The sort is stable, so the log's order settles ties.
  loads.sort_by(load => (load.mix.name.key[..], load.date, load.time?.ms_since_midnight() else 0))

  loads
}

// Each mix's loads are together, and in order of date and time.
pub spec fn are_in_order(loads: [Load]) -> Bool {
  every later in 0..loads.size {
    every earlier in 0..later { may_precede(loads[earlier], loads[later]) }
  }
}

pub spec fn may_precede(a: Load, b: Load) -> Bool {
  opaque
  if a.mix != b.mix { return a.mix.name.key < b.mix.name.key }
  if a.date != b.date { return a.date < b.date }
  if a.time is some(first) and b.time is some(second) { first <= second } else { true }
}

fn read_rows(text: Str) -> List<Row<Cells>> {
  sheet.read<Cells>(text, optional: ["time"]) catch mistake { fail with_advice_on_parts(mistake) }
}

// A long list of parts with commas and line breaks looks just like a row that runs into the next.
fn with_advice_on_parts(take mistake: Mistake) -> Mistake {
  parts = mistake.joined_cells.get("parts") else return mistake
  if not parts.split(';').any(names.may_be_a_list) { return mistake }
  Mistake { ..mistake, message: "{mistake.message}, and put ; between parts" }
}

fn read_load(row: Row<Cells>, known_mixes: Map<Text, Mix>) -> Load {
  claim if succeeds { labels.names_only_itself(result.ticket.key) }
  claim if succeeds and mixes.are_keyed_by_name(known_mixes) {
    known_mixes.get(result.mix.name.key) == result.mix
  }

  cells = row.cells
  ticket = labels.read_name(row, "ticket", cells.ticket)
  mix_name = row.name("mix", cells.mix)
  mix = known_mixes.get(mix_name.key) else fail row.mistake("mix {mix_name.text} has no rules")

  var parts = List<UnpaddedName>()
  for typed in cells.parts.split(';') {
    part = UnpaddedName(Name(typed))
    if names.may_be_a_list(typed) {
      fail row.mistake(
        "part {part.text} has a comma or a line break in its name, so put ; between parts"
      )
    }

    if not part.key.is_empty() and not parts.any(other => other.key == part.key) {
      parts.push(part)
    }
  }

  if parts.is_empty() { fail row.mistake("parts is blank") }

  Load { ticket, date: cells.date, time: read_time(row), mix, volume: cells.m3, parts }
}

// Spreadsheets leave the 0 off 09:30.
fn read_time(row: Row<Cells>) -> TimeOfDay? {
  typed = try row.cells.time
  TimeOfDay.parse(typed)
    else TimeOfDay.parse("0{typed}")
    else fail row.mistake("time: must be a time such as 14:30")
}
