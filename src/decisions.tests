import ./fixtures { Files, mistake_in }

// The runs are T1 and T2, then T3, and then the next day's T1.
const log = """
  T1,2027-03-01,A,8,Slab 1
  T2,2027-03-01,A,8,Slab 1;Wall
  T3,2027-03-01,A,8,Slab 1
  T1,2027-03-02,A,8,Wall
  """

fn decisions_of(rows: Str) -> List<Decision> {
  site = Files(log, "S1,a,T1,,,28,35\nS2,a,T2,,,28,35", decisions: rows).assess()
  site.decisions else panic("there's a file of them")
}

test "case and spaces are ignored, and a repeated name counts once" {
  expect decisions_of("NCR  1, SLAB  1,2027-03-01,t3; T2;;T3 ;, Accepted ,s2; S2;,31.5") == [
    Decision {
      reference: "NCR 1",
      action: :accepted,
      portions: [
        Portion { part: "slab 1", run: 1, load: 0 },
        Portion { part: "slab 1", run: 0, load: 1 },
      ],
      allowance: Allowance { samples: Set.of([Size(1)]), lowest: 31.5 },
    },
  ]
}

test "a ticket means the load of the row's date, and rows may share a reference" {
  rows = decisions_of("N,Wall,2027-03-02,T1,removed,,\nN,Slab 1,2027-03-01,T1,removed,;,")
  expect rows.map(row => row.portions)
    == [[Portion { part: "wall", run: 2, load: 0 }], [Portion { part: "slab 1", run: 0, load: 0 }]]
  expect rows.all(row => row.action is :removed and row.allowance is none)
}

test "refuses a decision with a blank cell that has to be filled in" {
  expect mistake_in(",Wall,2027-03-01,T2,removed,,", decisions_of) == "2: ref is blank"
  expect mistake_in("N,\u{200b},2027-03-01,T2,removed,,", decisions_of) == "2: part is blank"
  expect mistake_in("N,Wall,,T2,removed,,", decisions_of).starts_with("2: date: ")
  expect mistake_in("N,Wall,2027-03-01,{each("", " ; ")},removed,,", decisions_of)
    == "2: tickets is blank"
  expect mistake_in("N,Wall,2027-03-01,T2,,,", decisions_of) == "2: action is blank"
}

test "refuses samples without the lowest strength, or that without samples" {
  expect mistake_in(
    "N,Wall,2027-03-01,T2,{each(Action.all).name},{each("S1,", ",30", ";,30")}",
    decisions_of,
  ) == "2: give both samples and lowest, or neither"
}

test "refuses another action, an unknown sample or a bad strength" {
  expect mistake_in("N,Wall,2027-03-01,T2,accept,,", decisions_of)
    == "2: action: must be accepted or removed"
  expect mistake_in("N,Wall,2027-03-01,T2,{each(Action.all).name},S1;S3,30", decisions_of)
    == "2: sample S3 isn't in the laboratory's file"
  expect mistake_in("N,Wall,2027-03-01,T2,accepted,S1,{each("-1", "30.001", "low")}", decisions_of)
    .starts_with("2: lowest: ")
}

test "refuses a ticket that isn't logged in that part on that date" {
  (part, date, ticket) = each(
    ("Wall", "2027-03-01", "T1"),
    ("Wall", "2027-03-02", "T2"),
    ("Wall", "2027-03-01", "T?"),
    ("Roof", "2027-03-01", "T2"),
    ("Slab 1;Wall", "2027-03-01", "T2"),
  )
  expect mistake_in(
    "N,Wall,2027-03-01,T2,removed,,\n\nN,{part},{date},{ticket},removed,,",
    decisions_of,
  ) == "4: ticket {ticket} isn't logged in {part} on {date}"
}

test "every column has to be there" {
  expect mistake_in("ref,part,date,tickets,action,samples\n", text => read(text, [], []))
    == "1: there's no column called lowest"
}
