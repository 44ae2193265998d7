// The engineer's signed decisions about loads in the structure.
import csv
import time { Date }
import ./lab { Sample }
import ./mixes { Strength }
import ./names { Name, UnpaddedName }
import ./runs { Run }
import ./sheet { Row }

pub type Action = accepted | removed

// What one load put into one part: the part's key, the run's position and the load's in that run.
pub data Portion { part: Text, run: Size, load: Size }

// The positions of the samples that the engineer considered, and the lowest cube allowed for.
pub data Allowance { samples: Set<Size>, lowest: Strength }

// One row of the file.
pub data Decision {
  reference: Text,
  action: Action,
  portions: List<Portion>,
  allowance: Allowance?,
}

data Cells {
  ref: Text,
  part: Text,
  date: Date,
  tickets: Text,
  action: Text,
  samples: Text,
  lowest: Strength?,
}

Cells is csv.Csv

// How a row names a portion. The part and the ticket are keys.
data Address { part: Text, date: Date, ticket: Text }

// Returns the decisions in the file's order.
pub fn read(text: Str, runs: [Run], samples: [Sample]) -> List<Decision> {
  // There's a decision for each row, which is only about loads that the row names.
  claim if succeeds and sheet.read<Cells>(text) returns rows {
    result.size == rows.size and every at in 0..rows.size {
      every portion in result[at].portions { is_named(portion, rows[at].cells, runs) }
    }
  }

  logged = portions_by_address(runs)
  var positions = Map<Text, Size>()
  for at, sample in samples { positions[sample.name.key] = at }

  var decisions = List<Decision>()
  for row in sheet.read<Cells>(text) {
    decisions.push(Decision {
      reference: row.name("ref", row.cells.ref).text,
      portions: read_portions(row, logged, proof_only(runs)),
      action: read_action(row),
      allowance: read_allowance(row, positions),
    })
  }

  decisions
}

fn portions_by_address(runs: [Run]) -> Map<Address, Portion> {
  claim every address, portion in result { is_at(portion, address, runs) }

  var logged = Map<Address, Portion>()
  for run_at, run in runs {
    for load_at, load in run.loads {
      for name in load.parts {
        address = Address { part: name.key, date: run.date, ticket: load.ticket.key }
        logged[address] = Portion { part: name.key, run: run_at, load: load_at }
      }
    }
  }

  logged
}

fn read_portions(
  row: Row<Cells>,
  logged: Map<Address, Portion>,
  runs: ProofOnly<[Run]>,
) -> List<Portion> {
  proved require every address, portion in logged { is_at(portion, address, runs) }
  claim if succeeds {
    every portion in result { is_named(portion, row.cells, runs) }
  }

  part = UnpaddedName(row.name("part", row.cells.part))
  date = row.cells.date
  var portions = Set<Portion>()
  for ticket in names_in(row.cells.tickets) {
    portion = logged.get(Address { part: part.key, date, ticket: ticket.key })
      else fail row.mistake("ticket {ticket.text} isn't logged in {part.text} on {date}")
    portions.add(portion)
  }

  if portions.is_empty() { fail row.mistake("tickets is blank") }
  portions.keys()
}

fn read_action(row: Row<Cells>) -> Action {
  Action.from_name(row.name("action", row.cells.action).key)
    else fail row.mistake("action: must be accepted or removed")
}

fn read_allowance(row: Row<Cells>, positions: Map<Text, Size>) -> Allowance? {
  var samples = Set<Size>()
  for name in names_in(row.cells.samples) {
    at = positions.get(UnpaddedName(name).key)
      else fail row.mistake("sample {name.text} isn't in the laboratory's file")
    samples.add(at)
  }

  if samples.is_empty() != (row.cells.lowest is none) {
    fail row.mistake("give both samples and lowest, or neither")
  }

  Allowance { samples, lowest: try row.cells.lowest }
}

fn names_in(cell: Str) -> List<Name> {
  cell.split(';').map(typed => Name(typed)).filter(name => not name.key.is_empty())
}

// The portion is in the row's part, and is of a load with the row's date and one of its tickets.
spec fn is_named(portion: Portion, cells: Cells, runs: [Run]) -> Bool {
  any ticket in names_in(cells.tickets) {
    is_at(
      portion,
      Address { part: UnpaddedName(Name(cells.part)).key, date: cells.date, ticket: ticket.key },
      runs,
    )
  }
}

spec fn is_at(portion: Portion, address: Address, runs: [Run]) -> Bool {
  portion.part == address.part
    and runs.get(portion.run) is some(run)
    and run.loads.get(portion.load) is some(load)
    and load.date == address.date
    and load.ticket.key == address.ticket
    and any name in load.parts { name.key == address.part }
}
