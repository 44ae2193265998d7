// Which spellings are one name.
import random { Rng }
import server/scenarios
import ../fixtures { Files, lab_heading }
import ../main { expect_report, on_a_machine, refusal, run_on }
import ../report { lines_of }
import ../sites

// Soft hyphen, joiners, zero-width spaces, direction marks, a variation selector and a tag.
const invisibles: List<Char> = [
  '\u{ad}', '\u{34f}', '\u{61c}', '\u{200b}', '\u{200c}', '\u{200d}', '\u{200e}', '\u{200f}',
  '\u{202a}', '\u{202c}', '\u{2060}', '\u{2066}', '\u{fe0f}', '\u{feff}', '\u{e0041}',
]

// Scatters them through a file's headings, and through the cells under those in `columns`.
fn with_invisibles(edit rng: Rng, file: Str, columns: [Str]) -> Text {
  rows = file.lines().map(line => line.split(',').list())
  var text = ""
  for number, row in rows {
    for at, typed in row {
      var cell = typed.char_list()
      while (number == 0 or columns.has(rows[0][at])) and rng.chance(0.4) {
        cell.insert(rng.between(0, cell.size), invisibles[rng.below(invisibles.size)])
      }

      for char in cell { text.push_char(char) }
      text.push(if at + 1 < row.size { ',' } else { '\n' })
    }
  }

  text
}

test "a name in Turkish or Greek capitals is the same name" with scenarios {
  rules = "C30/37,1,,28,30,1,33,,"
  loads = """
    101,2026-11-02,C30/37,8,Kiriş 1;Kapı 1;Δοκός 1
    102,2026-11-02,C30/37,8,KİRİŞ 1;KAPI 1;ΔΟΚΟΣ 1
    """
  week1 = lab_heading + """
    Kiriş-1,a,101,2026-11-02,C30/37,28,45
    Kiriş-2,a,102,2026-11-02,C30/37,28,
    """
  week2 = lab_heading + """
    KİRİŞ-2,a,102,2026-11-02,C30/37,28,20
    """
  files = Files(loads, rules: rules).with_lab_reports([week1, week2])
  expect_report(files, 1, """
    3 parts: 3 in doubt, 0 undersampled, 0 awaiting results, 0 supported

    Kapı 1: in doubt
      load 101 in run 101 of C30/37 on 2026-11-02: supported
        Kiriş-1, from 101: passed, 45 against a minimum of 33 (day 28: 45)
      load 102 in run 102 of C30/37 on 2026-11-02: in doubt
        Kiriş-2, from 102: failed, 20 against a minimum of 33 (day 28: 20)

    Kiriş 1: in doubt
      load 101 in run 101 of C30/37 on 2026-11-02: supported
        Kiriş-1, from 101: passed, 45 against a minimum of 33 (day 28: 45)
      load 102 in run 102 of C30/37 on 2026-11-02: in doubt
        Kiriş-2, from 102: failed, 20 against a minimum of 33 (day 28: 20)

    Δοκός 1: in doubt
      load 101 in run 101 of C30/37 on 2026-11-02: supported
        Kiriş-1, from 101: passed, 45 against a minimum of 33 (day 28: 45)
      load 102 in run 102 of C30/37 on 2026-11-02: in doubt
        Kiriş-2, from 102: failed, 20 against a minimum of 33 (day 28: 20)
    """)
}

test "a dropped zero doesn't make two of a sample, a cube or a part" with scenarios {
  rules = "C30/37,1,,28,30,2,33,,"
  loads = """
    101,2026-11-02,C30/37,8,Col 1;Wall +3.5
    102,2026-11-02,C30/37,8,Col 01;Wall +3.05
    103,2026-11-02,C30/37,8,Col 10;Col 02
    """
  week1 = lab_heading + """
    01,01,101,2026-11-02,C30/37,28,45
    01,02,101,2026-11-02,C30/37,28,46
    02,01,102,2026-11-02,C30/37,28,20
    02,02,102,2026-11-02,C30/37,28,
    10,01,103,2026-11-02,C30/37,28,45
    """
  week2 = lab_heading + """
    2,2,102,2026-11-02,C30/37,28,21
    10,1,103,2026-11-02,C30/37,28,45
    """
  files = Files(loads, rules: rules).with_lab_reports([week1, week2])
  expect_report(files, 1, """
    5 parts: 2 in doubt, 0 undersampled, 2 awaiting results, 1 supported

    Col 1: in doubt
      load 101 in run 101 of C30/37 on 2026-11-02: supported
        01, from 101: passed, 45.5 against a minimum of 33 (day 28: 45, 46)
      load 102 in run 102 of C30/37 on 2026-11-02: in doubt
        02, from 102: failed, 20.5 against a minimum of 33 (day 28: 20, 21)

    Wall +3.05: in doubt
      load 102 in run 102 of C30/37 on 2026-11-02: in doubt
        02, from 102: failed, 20.5 against a minimum of 33 (day 28: 20, 21)

    Col 02: awaiting results
      load 103 in run 103 of C30/37 on 2026-11-02: awaiting results
        10, from 103: awaiting its 28-day result (day 28: 45)

    Col 10: awaiting results
      load 103 in run 103 of C30/37 on 2026-11-02: awaiting results
        10, from 103: awaiting its 28-day result (day 28: 45)

    Wall +3.5: supported
      load 101 in run 101 of C30/37 on 2026-11-02: supported
        01, from 101: passed, 45.5 against a minimum of 33 (day 28: 45, 46)
    """)
}

test "zeros matter in a ticket, but not in the part or the sample that a decision names"
    with scenarios {
  rules = "C30/37,1,,28,30,1,33,,"
  loads = """
    İ01,2026-11-02,C30/37,8,Kapı 01
    İ1,2026-11-02,C30/37,8,KAPI 1
    """
  cubes = """
    S-07,a,?01,2026-11-02,C30/37,28,30
    S-08,a,ı1,2026-11-02,C30/37,28,45
    """
  rows = "NCR-01,kapi 001,2026-11-02,i01,accepted,s-7,30"
  expect_report(Files(loads, cubes, rules, decisions: rows), 0, """
    1 part: 0 in doubt, 0 undersampled, 0 awaiting results, 1 closed, 0 supported

    Kapı 01: closed
      load İ01 in run İ01 of C30/37 on 2026-11-02: closed
        S-07, from İ01: failed, 30 against a minimum of 33 (day 28: 30)
        NCR-01: accepted İ01
      load İ1 in run İ1 of C30/37 on 2026-11-02: supported
        S-08, from İ1: passed, 45 against a minimum of 33 (day 28: 45)
    """)
}

test "a no-break space doesn't split off a supported copy of a part" with scenarios {
  loads = "1,2027-03-01,A,8,Slab 1\n2,2027-03-02,A,8,Slab\u{a0}1"
  files = Files(loads, "S1,a,1,,,28,45\nS2,a,2,,,28,10")
  on_a_machine(() => expect run_on(files).stdout.starts_with("1 part: 1 in doubt,"))
}

test "an invisible character doesn't split a part, hide a load or count a cube twice"
    with scenarios {
  in_a_part = "1,2027-03-01,A,8,Slab\n2,2027-03-02,A,8,Slab\u{200b}"
  in_a_ticket = "11\u{200e},2027-03-01,A,8,Slab\n12,2027-03-02,A,8,Wall"
  on_a_machine(() => {
    expect run_on(Files(in_a_part, "S1,a,1,,,28,45\nS2,a,2,,,28,10")).stdout
      .starts_with("1 part: 1 in doubt,")
    expect run_on(Files(in_a_ticket, "S1,a,,2027-03-01,,28,45\nS2,a,1?,,,28,10")).stdout
      .starts_with("2 parts: 2 in doubt,")
    expect run_on(Files(in_a_ticket, "S1,a,12,,,28,45\nS1,\u{feff}a,12,,,28,45"))
      == refusal("week1.csv:3: cube a of sample S1 is already on line 2")
  })
}

test "files that look the same give the same report" (seed: u64) {
  site = sites.draw(seed)
  var rng = random.new(seed)
  rules = with_invisibles(edit rng, site.rules(), ["mix"])
  log = with_invisibles(edit rng, site.log(), ["ticket", "mix", "parts"])
  cubes = with_invisibles(edit rng, site.lab_report(), ["sample", "cube", "ticket", "date", "mix"])
  expect lines_of(Files { rules, log, lab_reports: [cubes], decisions: none })
    == lines_of(Files.of(site))
}
