import ./fixtures { loads_of }
import ./labels { Reading }

// The runs are 11 and 12, then 13, then 21 on the next day, and last 14 of another mix.
const log = """
  11,2027-03-01,A,8,P
  12,2027-03-01,A,8,P
  13,2027-03-01,A,8,P
  14,2027-03-01,B,8,P
  21,2027-03-02,A,8,P
  """

// Returns the tickets of the candidates, and the run that may rely on the sample.
fn paired(ticket: Str, date: Str, mix: Str) -> (Text, Size?) {
  all_runs = runs.split(loads_of(log))
  label = Label { ticket: Reading(ticket), date: Reading(date), mix: Reading(mix) }
  origin = origin_of(label, all_runs)
  tickets = origin.candidates.flat_map(entry => {
    entry.loads.map(at => all_runs[entry.run].loads[at].ticket.text)
  })

  (tickets.join(" "), origin.certain_run())
}

test "the readable fields together may settle where a sample is from" {
  expect paired("13", "2027-03-01", "A") == ("13", 1)
  expect paired("13", "", "") == ("13", 1)
  expect paired("?1", "2027-03-02", "") == ("21", 2)
  expect paired("1?", "2027-03-0?", "b") == ("14", 3)
}

test "a sample that could be from several runs belongs to none" {
  expect paired("1?", "2027-03-01", "A") == ("11 12 13", none)
  expect paired("", "", "") == ("11 12 13 21 14", none)
}

test "a label that no load fits may have had any one field misread" {
  expect paired("11", "2027-03-02", "A") == ("11 21", none)
  expect paired("13", "2027-03-01", "B") == ("13 14", none)
  expect paired("99", "2027-03-01", "B") == ("14", none)
}

test "a clear ticket keeps its load a candidate, even if the date and the mix are both wrong" {
  expect paired("13", "2027-04-01", "B") == ("13", none)
  expect paired("21", "2027-03-01", "B") == ("21 14", none)
}

test "a label that's wrong in two fields, and has no load's ticket clearly, has no candidates" {
  expect paired("?3", "2027-04-01", "B") == ("", none)
  expect paired("99", "2027-04-01", "A") == ("", none)
}
