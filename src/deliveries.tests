import ./fixtures { loads_of, log_heading, mistake_in, rules_heading, usual_mixes }

fn timed_loads_of(rows: Str) -> List<Load> {
  read("ticket,date,time,mix,m3,parts\n" + rows, usual_mixes())
}

test "a load may go into several parts, and each is named once" {
  [load] = loads_of("T1,2027-03-01,a,7.5, Slab  1; Column 2;slab 1;") else panic("one load")
  expect load.parts.map(part => part.text) == ["Slab 1", "Column 2"]
  expect load.mix.name.text == "A" and load.volume == 7.5
}

test "loads are ordered by mix, date and time, and then as they were logged" {
  loads = timed_loads_of("""
    6,2027-03-01,,B,8,P
    5,2027-03-01,,B,8,P
    4,2027-03-02,07:00,A,8,P
    3,2027-03-01,10:00,A,8,P
    2,2027-03-01,10:00,A,8,P
    1,2027-03-01,9:30,A,8,P
    """)
  expect loads.map(load => load.ticket.text) == ["1", "3", "2", "4", "6", "5"]
}

test "refuses a time that it can't read" {
  expect mistake_in("1,2027-03-01,2pm,A,8,P", timed_loads_of)
    == "2: time: must be a time such as 14:30"
}

test "a pour can't have loads both with and without a time" {
  expect mistake_in("1,2027-03-01,09:30,A,8,P\n2,2027-03-01,,A,8,P", timed_loads_of)
    == "3: give a time for all loads of A on 2027-03-01, or none"
}

test "a load can't be logged twice, but another day may reuse its ticket" {
  expect mistake_in("t1,2027-03-01,A,8,P\nT1,2027-03-01,B,8,Q", loads_of)
    == "3: ticket T1 of 2027-03-01 is already on line 2"
  expect loads_of("T1,2027-03-01,A,8,P\nT1,2027-03-02,A,8,P").size == 2
}

test "a part's leading zeros don't matter, but a ticket's and a mix's do" {
  loads = loads_of("01,2027-03-01,A,8,Col 01;Col 1\n1,2027-03-01,A,8,Col 1")
  expect loads.map(load => load.parts.map(part => part.text)) == [["Col 01"], ["Col 1"]]

  known_mixes = mixes.read(rules_heading + "C08,1,,28,30,1,8,,")
  expect mistake_in(log_heading + "1,2027-03-01,C8,8,P", text => read(text, known_mixes))
    == "2: mix C8 has no rules"
}

test "refuses a load that can't be judged" {
  expect mistake_in("1,2027-03-01,Z,8,P", loads_of) == "2: mix Z has no rules"
  expect mistake_in("1,2027-03-01,A,8, ; ", loads_of) == "2: parts is blank"
  expect mistake_in(",2027-03-01,A,8,P", loads_of) == "2: ticket is blank"
  expect mistake_in("1,2027-02-30,A,8,P", loads_of).starts_with("2: date: must be a date")
  expect mistake_in("1,2027-03-01,A,-8,P", loads_of)
    == "2: m3: must be more than 0 and at most 100000"
  expect mistake_in("1?,2027-03-01,A,8,P", loads_of)
    == "2: ticket 1? has a ? or a *, which only a sample's label may have"
}

test "a list that's long enough to look like two rows is refused for both reasons" {
  joined = "2: a quoted cell seems to run into the next row, so take out its quotes or line breaks"
  expect mistake_in("1,2027-03-01,A,8,\"C1, C2, C3,\nC4, C5\"", loads_of)
    == "{joined}, and put ; between parts"
  expect mistake_in("\",2027-03-01,A,8,P\n\",2027-03-01,A,8,P", loads_of) == joined
}

// What a person might type between two parts, and whether it's sure to mean that.
table Joint           | typed: Str                    | is_clear: Bool {
  semicolon           | ";"                           | true
  spaced              | " ; "                         | true
  then_break          | ";\n"                         | true
  after_break         | "\r\n;"                       | true
  pasted              | "\u{2028}\u{200b};\u{200e}\n" | true
  comma               | ","                           | false
  comma_space         | ", "                          | false
  comma_break         | ",\n"                         | false
  both_marks          | ",;"                          | false
  wide_comma          | "，"                          | false
  list_comma          | "、"                          | false
  arabic_comma        | "، "                          | false
  line_feed           | "\n"                          | false
  carriage_return     | "\r"                          | false
  spaced_break        | " \r\n "                      | false
  soft_break          | "\u{b}"                       | false
  form_feed           | "\u{c}"                       | false
  next_line           | "\u{85}"                      | false
  line_separator      | "\u{2028}"                    | false
  paragraph_separator | "\u{2029}"                    | false
}

fn expect_each_part_or_refusal(joints: [Joint], margin: Str) {
  names = List.filled_by(joints.size + 1, at => "Column {at}")
  var cell = copy names[0]
  for at, joint in joints { cell.add("{joint.typed}{names[at + 1]}") }
  row = "1,2027-03-01,A,8,\"{margin}{cell}{margin}\""
  if joints.all(joint => joint.is_clear) {
    expect loads_of(row).flat_map(load => load.parts.map(part => part.text)) == names
  } else {
    mistake = mistake_in(row, loads_of)
    expect mistake.starts_with("2: ") and mistake.ends_with("put ; between parts")
  }
}

test "a list of parts gives just those parts, or is refused with a word on how to write it" {
  expect_each_part_or_refusal([each(Joint.all), each(Joint.all)], each("", "\n", " \r\n\u{200b}"))
}

test "a list of parts of any length gives just those parts, or is refused" (joints: List<Joint>) {
  expect_each_part_or_refusal(joints, "")
}
