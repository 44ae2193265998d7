// These tests run the real main on a simulated machine. So do those in end_to_end/, which has a
// file for each subject and uses these helpers.
import random
import server/scenarios { CommandResult, run_command, write_file }
import ./fixtures { Files, decisions_heading, lab_heading, usual_rules }
import ./model { Model }
import ./model_report { Expected }
import ./sites { Site }

pub fn on_a_machine(scene: fn()) { scenarios.run(main, autostart: false, scene) }

// Writes the files as rules.csv, loads.csv, week1.csv and so on, and decisions.csv. Returns the
// command's arguments.
pub fn write_files(files: Files) -> Text {
  write_file("rules.csv", files.rules)
  write_file("loads.csv", files.log)
  var arguments = "rules.csv loads.csv"
  for at, report in files.lab_reports {
    write_file("week{at + 1}.csv", report)
    arguments.add(" week{at + 1}.csv")
  }

  if files.decisions is some(text) {
    write_file("decisions.csv", text)
    arguments.add(" --decisions decisions.csv")
  }

  arguments
}

pub fn run_on(files: Files) -> CommandResult { run_command(write_files(files)) }

pub fn expect_report(files: Files, exit_code: u8, lines: Str) {
  on_a_machine(() => expect run_on(files) == CommandResult { exit_code, stdout: lines + "\n" })
}

pub fn refusal(message: Str) -> CommandResult {
  CommandResult { exit_code: 2, stderr: "pours: {message}\n" }
}

pub fn expect_refusal(files: Files, message: Str) {
  on_a_machine(() => expect run_on(files) == refusal(message))
}

test "a site that's in order exits with 0" with scenarios {
  expect_report(Files("1,2027-03-01,A,8,Slab\n2,2027-03-01,A,8,Slab", "S1,a,2,,,28,35.5"), 0, """
    1 part: 0 in doubt, 0 undersampled, 0 awaiting results, 1 supported

    Slab: supported
      loads 1, 2 in run 1 to 2 of A on 2027-03-01: supported
        S1, from 2: passed, 35.5 against a minimum of 30 (day 28: 35.5)
    """)
}

test "lists the worst parts first, with their loads and samples" with scenarios {
  loads = """
    11,2027-03-01,V,8,Base
    12,2027-03-01,V,8,Base;Wall
    21,2027-03-02,V,8,Wall
    31,2027-03-03,V,8,Column
    41,2027-03-04,V,8,Beam
    51,2027-03-05,V,8,Stair
    """
  cubes = """
    S1,a,1?,,,28,31
    S1,b,1?,,,28,32
    S2,a,21,,,28,29
    S2,b,21,,,28,30
    S3,a,31,,,7,40
    S3,b,31,,,28,
    S4,a,41,,,56,40
    S5,a,51,,,28,12
    """
  expect_report(Files(loads, cubes), 1, """
    5 parts: 2 in doubt, 1 undersampled, 1 awaiting results, 1 supported

    Stair: in doubt
      load 51 in run 51 of V on 2027-03-05: in doubt
        S5, from 51: failed, with cubes under a minimum of 30 (day 28: 12)

    Wall: in doubt
      load 12 in run 11 to 12 of V on 2027-03-01: supported
        S1, from one of 11, 12: passed, 31.5 against a minimum of 30 (day 28: 31, 32)
      load 21 in run 21 of V on 2027-03-02: in doubt
        S2, from 21: failed, 29.5 against a minimum of 30 (day 28: 29, 30)

    Beam: undersampled
      load 41 in run 41 of V on 2027-03-04: undersampled
        S4, from 41: has no 28-day result, and later cubes don't count (day 56: 40)
        no sample counts for this run

    Column: awaiting results
      load 31 in run 31 of V on 2027-03-03: awaiting results
        S3, from 31: awaiting its 28-day result (day 7: 40; day 28: due)

    Base: supported
      loads 11, 12 in run 11 to 12 of V on 2027-03-01: supported
        S1, from one of 11, 12: passed, 31.5 against a minimum of 30 (day 28: 31, 32)

    Undersampled pours
      V on 2027-03-04: no sample counts for 1 of 1 run
        run 41, 8 m3

    Samples of uncertain identity
      S1, labelled ticket 1?, date *, mix *: fits several loads of one run, so it counts for that run (day 28: 31, 32)
        could be 11, 12 in run 11 to 12 of V on 2027-03-01
    """)
}

test "a name can't send control characters to the terminal" with scenarios {
  on_a_machine(() => {
    printed = run_on(Files("1,2027-03-01,A,8,Slab\u{1b}[2J"))
    expect printed.stdout.contains("Slab\u{fffd}[2J: undersampled")
  })
}

test "a bad file is named, and nothing is reported" with scenarios {
  on_a_machine(() => {
    expect run_on(Files("1,2027-03-01,Z,8,Slab")) == refusal("loads.csv:2: mix Z has no rules")
    expect run_command("absent loads.csv week1.csv") == refusal("absent: no such file or folder")
    expect run_command("rules.csv loads.csv").exit_code == 2
  })
}

test "a no-break space doesn't split off a supported copy of a part" with scenarios {
  loads = "1,2027-03-01,A,8,Slab 1\n2,2027-03-02,A,8,Slab\u{a0}1"
  files = Files(loads, "S1,a,1,,,28,45\nS2,a,2,,,28,10")
  on_a_machine(() => expect run_on(files).stdout.starts_with("1 part: 1 in doubt,"))
}

test "an invisible character doesn't split a part, hide a load or count a cube twice"
    with scenarios {
  in_a_part = "1,2027-03-01,A,8,Slab\n2,2027-03-02,A,8,Slab\u{200b}"
  in_a_ticket = "11\u{200e},2027-03-01,A,8,Slab\n12,2027-03-02,A,8,Wall"
  on_a_machine(() => {
    expect run_on(Files(in_a_part, "S1,a,1,,,28,45\nS2,a,2,,,28,10")).stdout
      .starts_with("1 part: 1 in doubt,")
    expect run_on(Files(in_a_ticket, "S1,a,,2027-03-01,,28,45\nS2,a,1?,,,28,10")).stdout
      .starts_with("2 parts: 2 in doubt,")
    expect run_on(Files(in_a_ticket, "S1,a,12,,,28,45\nS1,\u{feff}a,12,,,28,45"))
      == refusal("week1.csv:3: cube a of sample S1 is already on line 2")
  })
}

test "two ditto marks don't swallow the row between them" with scenarios {
  joined = "a quoted cell seems to run into the next row, so take out its quotes or line breaks"
  loads = "1,2027-03-01,A,8,Slab\n2,2027-03-01,A,8,\"\n3,2027-03-01,A,8,\""
  expect_refusal(Files(loads, "S1,a,1,,,28,45"), "loads.csv:3: {joined}, and put ; between parts")

  report = "notes,{lab_heading}dry,S1,a,1,,,28,45\n\",S2,a,1,,,28,10\n\",S3,a,1,,,28,45"
  expect_refusal(Files("1,2027-03-01,A,8,Slab").with_lab_reports([report]), "week1.csv:3: {joined}")
}

test "parts that are listed with a comma or a line break are refused" with scenarios {
  cubes = "S1,a,1106,2026-11-02,C40/50,28,55\nS2,a,1107,2026-11-09,C40/50,28,20"
  (parts, shown) =
    each(("Column 1, Column 2", "Column 1, Column 2"), ("Column 1\nColumn 2", "Column 1 Column 2"))
  loads = "1106,2026-11-02,C40/50,6,Column 1\n1107,2026-11-09,C40/50,6,\"{parts}\""
  expect_refusal(
    Files(loads, cubes, "C40/50,3,,28,30,1,46,,"),
    "loads.csv:3: part {shown} has a comma or a line break in its name, so put ; between parts",
  )
}

test "a sample of mix A* can't pass for one of mix A" with scenarios {
  loads = "1,2027-03-01,A,8,Slab\n2,2027-03-01,A*,8,Wall"
  expect_refusal(
    Files(loads, "S1,a,1,2027-03-01,A*,28,35", usual_rules + "\nA*,2,,28,30,1,40,,"),
    "rules.csv:6: mix A* has a ? or a *, which only a sample's label may have",
  )
}

// Runs the command on the site with these files from the laboratory, and returns what the model
// expected of it.
fn expect_as_modelled(site: Site, lab_reports: [Text]) -> Expected {
  printed = run_on(Files.of(site).with_lab_reports(lab_reports))

  // Where a line has several right wordings, expect the one that was printed.
  expected = model_report.expected_of(Model(site))
  lines = printed.stdout.lines()
  var stdout = ""
  for at, wordings in expected.lines {
    stdout.add("{wordings.first_where(wording => lines.get(at) == wording[..]) else wordings[0]}\n")
  }

  expect printed == CommandResult { exit_code: expected.exit_code, stdout }
  expected
}

// Compares 1,000 fixed sites with the model, and expects each phrase in some report. Returns the
// first lines of the reports that were all clear.
fn expect_fixed_sites(draw: fn(u64) -> Site, phrases: [Text]) -> List<Text> {
  var unseen = copy phrases, all_clear = List<Text>()
  on_a_machine(
    () => for seed in 0..1000 {
      site = draw(u64(seed))
      expected = expect_as_modelled(site, [site.lab_report()])
      unseen.retain(phrase => not expected.lines.any(line => line[0].contains(phrase)))
      if expected.exit_code == 0 { all_clear.push(expected.lines[0][0]) }
    }
  )

  expect unseen == []
  all_clear
}

test "the whole report and the exit code match the model's" (seed: u64) with scenarios {
  site = sites.draw(seed)
  on_a_machine(() => _ = expect_as_modelled(site, [site.lab_report()]))
}

// These words are from every kind of line and verdict that the report has.
const every_kind_of_line: List<Text> = [
  "0 parts:",
  ": in doubt",
  ": undersampled",
  ": awaiting results",
  ": supported",
  "perhaps from one of",
  ": passed",
  ": failed, 2",
  "by its weakest cube",
  "with cubes under",
  "for another mix",
  "awaiting its",
  "later cubes don't count",
  "taken as consecutive",
  "results that must average",
  "no sample counts for 1 of 2 runs",
  "too few samples count",
  "has 1 of the 2 samples",
  "matches no load in the log, and it failed",
  "disagrees with the log",
  "fits several runs",
  "so it counts for that run",
  "too late to count",
]

test "so do those of 1,000 fixed sites, which have every kind of line between them" with scenarios {
  set_time_limit(120s)
  all_clear = expect_fixed_sites(sites.draw, every_kind_of_line)
  expect all_clear.any(summary => not summary.starts_with("0 parts:"))
}

test "a file with no decisions only adds their count to the first line" with scenarios {
  files = Files("1,2027-03-01,A,8,Slab", "S1,a,1,,,28,35", decisions: "")
  expect_report(files, 0, """
    1 part: 0 in doubt, 0 undersampled, 0 awaiting results, 0 closed, 1 supported

    Slab: supported
      load 1 in run 1 of A on 2027-03-01: supported
        S1, from 1: passed, 35 against a minimum of 30 (day 28: 35)
    """)
}

test "a removed load is closed even if it was supported, and comes after the run's others"
    with scenarios {
  loads = "1,2027-03-01,A,8,Slab\n2,2027-03-01,A,8,Slab"
  files = Files(loads, "S1,a,1,,,28,35", decisions: "N\u{1b}1,Slab,2027-03-01,1,removed,,")
  expect_report(files, 0, """
    1 part: 0 in doubt, 0 undersampled, 0 awaiting results, 1 closed, 0 supported

    Slab: closed
      load 2 in run 1 to 2 of A on 2027-03-01: supported
        S1, from 1: passed, 35 against a minimum of 30 (day 28: 35)
      load 1 in run 1 to 2 of A on 2027-03-01: closed
        S1, from 1: passed, 35 against a minimum of 30 (day 28: 35)
        N\u{fffd}1: removed 1
    """)
}

test "no decision excuses a sample that matches no load" with scenarios {
  cubes = "S1,a,1,,,28,25\nS2,a,9,2027-04-01,A,28,30"
  rows = "N1,Slab,2027-03-01,1,accepted,S1;S2,25"
  expect_report(Files("1,2027-03-01,A,8,Slab", cubes, decisions: rows), 1, """
    1 part: 0 in doubt, 0 undersampled, 0 awaiting results, 1 closed, 0 supported; 1 sample matches no load

    Slab: closed
      load 1 in run 1 of A on 2027-03-01: closed
        S1, from 1: failed, 25 against a minimum of 30 (day 28: 25)
        N1: accepted 1

    Samples of uncertain identity
      S2, labelled ticket 9, date 2027-04-01, mix A: matches no load in the log (day 28: 30)
    """)
}

const tower_rules = """
  C30/37,3,24,28,30,2,33,3,38
  C40/50,2,,28,30,2,46,,
  """

const tower_loads = """
  1041,2026-11-02,C30/37,8,Slab 1
  1042,2026-11-02,C30/37,8,Slab 1
  1043,2026-11-02,C30/37,8,Slab 1
  1044,2026-11-02,C30/37,4.5,Stair 1
  1107,2026-11-09,C40/50,6,Column 1
  1108,2026-11-09,C40/50,6,Column 1;Column 2
  1109,2026-11-09,C40/50,6,Column 3
  """

const tower_cubes = """
  S1,a,1042,2026-11-02,C30/37,28,41.5
  S1,b,1042,2026-11-02,C30/37,28,42.5
  S2,a,110?,2026-11-09,C40/50,28,43
  S2,b,110?,2026-11-09,C40/50,28,44.5
  """

test "a decision closes a load in one part, and leaves it in doubt in another" with scenarios {
  rows = """
    NCR-7,Column 3,2026-11-09,1109,removed,,
    NCR-8,Column 1,2026-11-09,1107;1108,accepted,S2,43
    NCR-3,Stair 1,2026-11-02,1044,accepted,,
    """
  expect_report(Files(tower_loads, tower_cubes, tower_rules, decisions: rows), 1, """
    5 parts: 1 in doubt, 0 undersampled, 0 awaiting results, 3 closed, 1 supported

    Column 2: in doubt
      load 1108 in run 1107 to 1108 of C40/50 on 2026-11-09: in doubt
        S2, perhaps from one of 1107, 1108: failed, 43.75 against a minimum of 46 (day 28: 43, 44.5)
        no sample counts for this run

    Column 1: closed
      loads 1107, 1108 in run 1107 to 1108 of C40/50 on 2026-11-09: closed
        S2, perhaps from one of 1107, 1108: failed, 43.75 against a minimum of 46 (day 28: 43, 44.5)
        no sample counts for this run
        NCR-8: accepted 1107, 1108

    Column 3: closed
      load 1109 in run 1109 of C40/50 on 2026-11-09: closed
        S2, perhaps from 1109: failed, 43.75 against a minimum of 46 (day 28: 43, 44.5)
        no sample counts for this run
        NCR-7: removed 1109

    Stair 1: closed
      load 1044 in run 1044 of C30/37 on 2026-11-02: closed
        no sample counts for this run
        NCR-3: accepted 1044

    Slab 1: supported
      loads 1041, 1042, 1043 in run 1041 to 1043 of C30/37 on 2026-11-02: supported
        S1, from 1042: passed, 42 against a minimum of 33 (day 28: 41.5, 42.5)

    Undersampled pours
      C30/37 on 2026-11-02: no sample counts for 1 of 2 runs
        run 1044, 4.5 m3
      C40/50 on 2026-11-09: no sample counts for 2 of 2 runs
        run 1107 to 1108, 12 m3
        run 1109, 6 m3

    Samples of uncertain identity
      S2, labelled ticket 110?, date 2026-11-09, mix C40/50: fits several runs, so it counts for none, and it failed (day 28: 43, 44.5)
        could be 1107, 1108 in run 1107 to 1108 of C40/50 on 2026-11-09
        could be 1109 in run 1109 of C40/50 on 2026-11-09
    """)
}

test "a site whose parts are all closed or supported exits with 0" with scenarios {
  rules = "C40/50,2,,28,30,1,46,,"
  loads = """
    1107,2026-11-09,C40/50,6,Column 1
    1108,2026-11-09,C40/50,6,Column 2
    1301,2026-12-15,C40/50,6,Column 1
    1302,2026-12-15,C40/50,6,Beam 4
    """
  cubes = """
    S1,a,1107,2026-11-09,C40/50,7,21
    S1,b,1107,2026-11-09,C40/50,28,31
    S2,a,1301,2026-12-15,C40/50,28,58
    """
  rows = """
    NCR-1,column  1,2026-11-09,1107,Removed,,
    NCR-1,Column 2,2026-11-09,1108; 1108,accepted,s1,31
    NCR-2,Beam 4,2026-12-15,1302,accepted,,
    """
  expect_report(Files(loads, cubes, rules, decisions: rows), 0, """
    3 parts: 0 in doubt, 0 undersampled, 0 awaiting results, 2 closed, 1 supported

    Column 1: closed
      load 1107 in run 1107 to 1108 of C40/50 on 2026-11-09: closed
        S1, from 1107: failed, 31 against a minimum of 46 (day 7: 21; day 28: 31)
        NCR-1: removed 1107
      load 1301 in run 1301 to 1302 of C40/50 on 2026-12-15: supported
        S2, from 1301: passed, 58 against a minimum of 46 (day 28: 58)

    Column 2: closed
      load 1108 in run 1107 to 1108 of C40/50 on 2026-11-09: closed
        S1, from 1107: failed, 31 against a minimum of 46 (day 7: 21; day 28: 31)
        NCR-1: accepted 1108

    Beam 4: supported
      load 1302 in run 1301 to 1302 of C40/50 on 2026-12-15: supported
        S2, from 1301: passed, 58 against a minimum of 46 (day 28: 58)
        NCR-2: accepted 1302
    """)
}

test "an acceptance has to name every failure, and allow for each final or late cube"
    with scenarios {
  rules = "C30/37,1,,28,30,2,33,,"
  loads = """
    201,2026-11-02,C30/37,8,Wall 1
    302,2026-11-03,C30/37,8,Wall 2
    403,2026-11-04,C30/37,8,Wall 3
    504,2026-11-05,C30/37,8,Wall 4
    """
  cubes = """
    S1,a,201,2026-11-02,C30/37,28,31
    S1,b,201,2026-11-02,C30/37,28,32
    S2,a,302,2026-11-03,C30/37,28,31
    S2,b,302,2026-11-03,C30/37,28,30.99
    S3,a,403,2026-11-04,C30/37,28,31
    S3,b,403,2026-11-04,C30/37,28,32
    S3,c,403,2026-11-04,C30/37,56,29
    S4,a,504,2026-11-05,C30/37,28,31
    S4,b,504,2026-11-05,C30/37,28,
    S5,a,,2026-11-02,C30/37,28,32
    S5,b,,2026-11-02,C30/37,28,32
    """
  rows = """
    NCR-1,Wall 1,2026-11-02,201,accepted,S1,31
    NCR-2,Wall 2,2026-11-03,302,accepted,S2,31
    NCR-3,Wall 3,2026-11-04,403,accepted,S3,31
    NCR-4,Wall 4,2026-11-05,504,accepted,S4,31
    """
  expect_report(Files(loads, cubes, rules, decisions: rows), 1, """
    4 parts: 3 in doubt, 0 undersampled, 0 awaiting results, 1 closed, 0 supported

    Wall 1: in doubt
      load 201 in run 201 of C30/37 on 2026-11-02: in doubt
        S1, from 201: failed, 31.5 against a minimum of 33 (day 28: 31, 32)
        S5, from 201: failed, 32 against a minimum of 33 (day 28: 32, 32)
        NCR-1: accepted 201, but doesn't cover S5

    Wall 2: in doubt
      load 302 in run 302 of C30/37 on 2026-11-03: in doubt
        S2, from 302: failed, 30.99 against a minimum of 33 (day 28: 31, 30.99)
        NCR-2: accepted 302, but doesn't cover S2

    Wall 3: in doubt
      load 403 in run 403 of C30/37 on 2026-11-04: in doubt
        S3, from 403: failed, 31.5 against a minimum of 33 (day 28: 31, 32; day 56: 29)
        NCR-3: accepted 403, but doesn't cover S3

    Wall 4: closed
      load 504 in run 504 of C30/37 on 2026-11-05: closed
        S4, from 504: failed, with cubes under a minimum of 33 (day 28: 31, due)
        NCR-4: accepted 504
    """)
}

test "an acceptance has to cover the unsound samples along a stretch of weak groups"
    with scenarios {
  rules = "C30/37,1,,28,30,1,33,2,38"
  loads = """
    101,2026-11-01,C30/37,8,Bay 1
    201,2026-11-02,C30/37,8,Bay 2
    301,2026-11-03,C30/37,8,Bay 3
    401,2026-11-04,C30/37,8,Bay 4
    501,2026-11-05,C30/37,8,Bay 5
    601,2026-11-06,C30/37,8,Bay 6
    701,2026-11-07,C30/37,8,Bay 7
    801,2026-11-08,C30/37,8,Bay 8
    """
  cubes = """
    S1,a,101,2026-11-01,C30/37,28,38
    S2,a,201,2026-11-02,C30/37,28,36
    S4,a,401,2026-11-04,C30/37,28,37
    S5,a,501,2026-11-05,C30/37,28,45
    S6,a,601,2026-11-06,C30/37,28,45
    S7,a,701,2026-11-07,C30/37,28,35
    S8,a,801,2026-11-08,C30/37,28,39
    """
  rows = """
    NCR-1,Bay 1,2026-11-01,101,accepted,S1;S2,36
    NCR-2,Bay 2,2026-11-02,201,accepted,S2,36
    NCR-3,Bay 2,2026-11-02,201,accepted,S4,36
    NCR-4,Bay 3,2026-11-03,301,accepted,,
    NCR-3,Bay 4,2026-11-04,401,accepted,S4,36
    NCR-5,Bay 4,2026-11-04,401,accepted,S4;S2,36
    NCR-6,Bay 8,2026-11-08,801,accepted,S7,35
    """
  expect_report(Files(loads, cubes, rules, decisions: rows), 1, """
    8 parts: 4 in doubt, 0 undersampled, 0 awaiting results, 2 closed, 2 supported

    Bay 1: in doubt
      load 101 in run 101 of C30/37 on 2026-11-01: in doubt
        S1, from 101: passed, 38 against a minimum of 33 (day 28: 38)
        results S1, S2, taken as consecutive: failed, averaging 37 against a minimum of 38
        NCR-1: accepted 101, but doesn't cover S4

    Bay 2: in doubt
      load 201 in run 201 of C30/37 on 2026-11-02: in doubt
        S2, from 201: passed, 36 against a minimum of 33 (day 28: 36)
        results S1, S2, taken as consecutive: failed, averaging 37 against a minimum of 38
        NCR-2: accepted 201, but doesn't cover S4
        NCR-3: accepted 201, but doesn't cover S2

    Bay 3: in doubt
      load 301 in run 301 of C30/37 on 2026-11-03: in doubt
        no sample counts for this run
        results S2, S4, taken as consecutive: failed, averaging 36.5 against a minimum of 38
        NCR-4: accepted 301, but doesn't cover S2, S4

    Bay 7: in doubt
      load 701 in run 701 of C30/37 on 2026-11-07: in doubt
        S7, from 701: passed, 35 against a minimum of 33 (day 28: 35)
        results S7, S8, taken as consecutive: failed, averaging 37 against a minimum of 38

    Bay 4: closed
      load 401 in run 401 of C30/37 on 2026-11-04: closed
        S4, from 401: passed, 37 against a minimum of 33 (day 28: 37)
        results S2, S4, taken as consecutive: failed, averaging 36.5 against a minimum of 38
        NCR-3: accepted 401, but doesn't cover S2
        NCR-5: accepted 401

    Bay 8: closed
      load 801 in run 801 of C30/37 on 2026-11-08: closed
        S8, from 801: passed, 39 against a minimum of 33 (day 28: 39)
        results S7, S8, taken as consecutive: failed, averaging 37 against a minimum of 38
        NCR-6: accepted 801

    Bay 5: supported
      load 501 in run 501 of C30/37 on 2026-11-05: supported
        S5, from 501: passed, 45 against a minimum of 33 (day 28: 45)

    Bay 6: supported
      load 601 in run 601 of C30/37 on 2026-11-06: supported
        S6, from 601: passed, 45 against a minimum of 33 (day 28: 45)

    Undersampled pours
      C30/37 on 2026-11-03: no sample counts for 1 of 1 run
        run 301, 8 m3
    """)
}

test "closed loads follow their run's others, each with the rows that name them" with scenarios {
  rules = "C30/37,4,,28,30,1,33,,"
  loads = """
    11,2026-11-02,C30/37,8,Slab 1
    12,2026-11-02,C30/37,8,Slab 1
    13,2026-11-02,C30/37,8,Slab 1
    14,2026-11-02,C30/37,8,Slab 1
    15,2026-11-02,C30/37,8,Slab 1
    11,2026-11-20,C30/37,8,Slab 1
    """
  cubes = "S1,a,12,2026-11-02,C30/37,28,30"
  rows = """
    NCR-2,Slab 1,2026-11-02,15;13;11,accepted,S1,30
    NCR-1,Slab 1,2026-11-02,12,removed,,
    NCR-3,Slab 1,2026-11-02,13;14,accepted,S1,32
    """
  expect_report(Files(loads, cubes, rules, decisions: rows), 1, """
    1 part: 1 in doubt, 0 undersampled, 0 awaiting results, 0 closed, 0 supported

    Slab 1: in doubt
      load 14 in run 11 to 14 of C30/37 on 2026-11-02: in doubt
        S1, from 12: failed, 30 against a minimum of 33 (day 28: 30)
        NCR-3: accepted 14, but doesn't cover S1
      loads 11, 12, 13 in run 11 to 14 of C30/37 on 2026-11-02: closed
        S1, from 12: failed, 30 against a minimum of 33 (day 28: 30)
        NCR-2: accepted 11, 13
        NCR-1: removed 12
        NCR-3: accepted 13, but doesn't cover S1
      load 15 in run 15 of C30/37 on 2026-11-02: closed
        no sample counts for this run
        NCR-2: accepted 15
      load 11 in run 11 of C30/37 on 2026-11-20: undersampled
        no sample counts for this run

    Undersampled pours
      C30/37 on 2026-11-02: no sample counts for 1 of 2 runs
        run 15, 8 m3
      C30/37 on 2026-11-20: no sample counts for 1 of 1 run
        run 11, 8 m3
    """)
}

test "an acceptance has to name a sample that's awaited, or under the required mean"
    with scenarios {
  rules = "C30/37,1,,28,30,2,33,3,38"
  loads = """
    21,2026-11-02,C30/37,8,Pad 1
    32,2026-11-03,C30/37,8,Pad 2
    43,2026-11-04,C30/37,8,Pad 3
    """
  cubes = """
    S1,a,21,2026-11-02,C30/37,28,36
    S1,b,21,2026-11-02,C30/37,28,37
    S2,a,32,2026-11-03,C30/37,28,44
    S3,a,43,2026-11-04,C30/37,7,30
    S3,b,43,2026-11-04,C30/37,28,
    S3,c,43,2026-11-04,C30/37,28,
    """
  rows = """
    NCR-1,Pad 1,2026-11-02,21,accepted,S1,36
    NCR-2,Pad 2,2026-11-03,32,accepted,S2,44
    NCR-3,Pad 3,2026-11-04,43,accepted,,
    """
  expect_report(Files(loads, cubes, rules, decisions: rows), 1, """
    3 parts: 0 in doubt, 0 undersampled, 1 awaiting results, 2 closed, 0 supported

    Pad 3: awaiting results
      load 43 in run 43 of C30/37 on 2026-11-04: awaiting results
        S3, from 43: awaiting its 28-day result (day 7: 30; day 28: due, due)
        NCR-3: accepted 43, but doesn't cover S3

    Pad 1: closed
      load 21 in run 21 of C30/37 on 2026-11-02: closed
        S1, from 21: passed, 36.5 against a minimum of 33 (day 28: 36, 37)
        the mix has 1 of the 3 results that must average 38
        NCR-1: accepted 21

    Pad 2: closed
      load 32 in run 32 of C30/37 on 2026-11-03: closed
        S2, from 32: awaiting its 28-day result (day 28: 44)
        NCR-2: accepted 32
    """)
}

test "a bad decision is refused by its line, and nothing is reported" with scenarios {
  (rows, mistake) = each(
    (
      "NCR-7,Column 3,2026-11-09,1109,removed,,\nNCR-8,Column 2,2026-11-09,1107;1108,accepted,S2,43",
      "3: ticket 1107 isn't logged in Column 2 on 2026-11-09",
    ),
    (
      "NCR-8,Column 1,2026-11-09,1107;1108,accepted,S2,",
      "2: give both samples and lowest, or neither",
    ),
  )
  on_a_machine(() => {
    expect run_on(Files(tower_loads, tower_cubes, tower_rules, decisions: rows))
      == refusal("decisions.csv:{mistake}")
    expect run_command("rules.csv loads.csv week1.csv --decisions absent")
      == refusal("absent: no such file or folder")
  })
}

test "a second file of decisions is refused, so that the first isn't dropped" with scenarios {
  on_a_machine(() => {
    write_file("more.csv", decisions_heading)
    expect run_command("{write_files(Files(decisions: ""))} --decisions more.csv")
      == refusal("--decisions was given twice (see --help)")
  })
}

test "with decisions, the whole report and the exit code match the model's" (seed: u64)
    with scenarios {
  site = sites.draw_decided(seed)
  on_a_machine(() => _ = expect_as_modelled(site, [site.lab_report()]))
}

test "so do those of 1,000 fixed sites with decisions, which have every kind of line"
    with scenarios {
  set_time_limit(120s)
  phrases: List<Text> = [": closed", ": removed", ": accepted", "cover S0", "cover S2, S1"]
  all_clear = expect_fixed_sites(sites.draw_decided, phrases)
  expect all_clear.any(summary => not summary.contains(" 0 closed"))
}

const column_rules = "C40/50,1,,28,30,2,46,,"
const one_column = "1107,2026-11-09,C40/50,6,Column 1"
const two_columns = one_column + "\n1108,2026-11-09,C40/50,6,Column 2"

test "a later report gives the results of due cubes, and adds new ones" with scenarios {
  week1 = lab_heading + """
    S1,a,1107,2026-11-09,C40/50,7,38
    S1,b,1107,2026-11-09,C40/50,28,
    S1,c,1107,2026-11-09,C40/50,28,
    S2,a,1108,2026-11-09,C40/50,7,39.5
    """
  week2 = lab_heading + """
    S1,b,1107,2026-11-09,C40/50,28,52
    S1,c,1107,2026-11-09,C40/50,28,53
    S2,b,1108,2026-11-09,C40/50,28,50
    S2,c,1108,2026-11-09,C40/50,28,51
    """
  files = Files(two_columns, rules: column_rules).with_lab_reports([week1, week2])
  expect_report(files, 0, """
    2 parts: 0 in doubt, 0 undersampled, 0 awaiting results, 2 supported

    Column 1: supported
      load 1107 in run 1107 of C40/50 on 2026-11-09: supported
        S1, from 1107: passed, 52.5 against a minimum of 46 (day 7: 38; day 28: 52, 53)

    Column 2: supported
      load 1108 in run 1108 of C40/50 on 2026-11-09: supported
        S2, from 1108: passed, 50.5 against a minimum of 46 (day 7: 39.5; day 28: 50, 51)
    """)
}

test "a later report has its own headings, order and spelling" with scenarios {
  week1 = lab_heading + """
    S1,a,110?,2026-11-09,C40/50,28,
    S1,b,110?,2026-11-09,C40/50,28,
    S2,a,1108,2026-11-09,C40/50,28,
    S2,b,1108,2026-11-09,C40/50,28,
    """
  week2 = """
    strength,age,sample,cube,mix,date,ticket,note
    51,28,s2,B,c40/50,2026-11-09,1108,
    50,28,s2,A,c40/50,2026-11-09,1108,
    44.5,29, s1 ,B,c40/50,2026-11-09,110?,crushed a day late
    43,28,s1,A,c40/50,2026-11-09,110?,
    """
  files = Files(two_columns, rules: column_rules).with_lab_reports([week1, week2])
  expect_report(files, 1, """
    2 parts: 2 in doubt, 0 undersampled, 0 awaiting results, 0 supported

    Column 1: in doubt
      load 1107 in run 1107 of C40/50 on 2026-11-09: in doubt
        S1, perhaps from 1107: failed, 43.75 against a minimum of 46 (day 28: 43; day 29: 44.5)
        no sample counts for this run

    Column 2: in doubt
      load 1108 in run 1108 of C40/50 on 2026-11-09: in doubt
        S1, perhaps from 1108: failed, 43.75 against a minimum of 46 (day 28: 43; day 29: 44.5)
        S2, from 1108: passed, 50.5 against a minimum of 46 (day 28: 50, 51)

    Undersampled pours
      C40/50 on 2026-11-09: no sample counts for 1 of 2 runs
        run 1107, 6 m3

    Samples of uncertain identity
      S1, labelled ticket 110?, date 2026-11-09, mix C40/50: fits several runs, so it counts for none, and it failed (day 28: 43; day 29: 44.5)
        could be 1107 in run 1107 of C40/50 on 2026-11-09
        could be 1108 in run 1108 of C40/50 on 2026-11-09
    """)
}

test "a report may be empty, and a repeated cube doesn't complete a sample" with scenarios {
  week1 = lab_heading + """
    S1,a,1107,2026-11-09,C40/50,28,52
    S2,a,1108,2026-11-09,C40/50,28,50
    S2,b,1108,2026-11-09,C40/50,28,
    """
  week3 = lab_heading + """
    S1,a,1107,2026-11-09,C40/50,28,52
    S2,a,1108,2026-11-09,C40/50,28,50
    S2,b,1108,2026-11-09,C40/50,28,53
    """
  files = Files(two_columns, rules: column_rules).with_lab_reports([week1, lab_heading, week3])
  expect_report(files, 1, """
    2 parts: 0 in doubt, 0 undersampled, 1 awaiting results, 1 supported

    Column 1: awaiting results
      load 1107 in run 1107 of C40/50 on 2026-11-09: awaiting results
        S1, from 1107: awaiting its 28-day result (day 28: 52)

    Column 2: supported
      load 1108 in run 1108 of C40/50 on 2026-11-09: supported
        S2, from 1108: passed, 51.5 against a minimum of 46 (day 28: 50, 53)
    """)
}

test "cubes that were due on time may turn out to be late" with scenarios {
  week1 = lab_heading + """
    S1,a,1107,2026-11-09,C40/50,28,
    S1,b,1107,2026-11-09,C40/50,28,
    """
  week2 = lab_heading + """
    S1,a,1107,2026-11-09,C40/50,35,54
    S1,b,1107,2026-11-09,C40/50,35,55
    """
  files = Files(one_column, rules: column_rules).with_lab_reports([week1, week2])
  expect_report(files, 1, """
    1 part: 0 in doubt, 1 undersampled, 0 awaiting results, 0 supported

    Column 1: undersampled
      load 1107 in run 1107 of C40/50 on 2026-11-09: undersampled
        S1, from 1107: has no 28-day result, and later cubes don't count (day 35: 54, 55)
        no sample counts for this run

    Undersampled pours
      C40/50 on 2026-11-09: no sample counts for 1 of 1 run
        run 1107, 6 m3
    """)
}

test "a weak group and a decision can each take samples from several reports" with scenarios {
  loads = """
    1041,2026-11-02,C30/37,8,Slab 1
    1120,2026-11-09,C30/37,8,Slab 2
    1203,2026-11-16,C30/37,8,Slab 3
    """
  week1 = lab_heading + """
    S1,a,1041,2026-11-02,C30/37,28,34
    S1,b,1041,2026-11-02,C30/37,28,35
    S2,a,1120,2026-11-09,C30/37,28,
    S2,b,1120,2026-11-09,C30/37,28,
    """
  week2 = lab_heading + """
    S2,a,1120,2026-11-09,C30/37,28,41
    S2,b,1120,2026-11-09,C30/37,28,42
    S3,a,1203,2026-11-16,C30/37,28,
    S3,b,1203,2026-11-16,C30/37,28,
    """
  week3 = lab_heading + """
    S3,a,1203,2026-11-16,C30/37,28,34.5
    S3,b,1203,2026-11-16,C30/37,28,35.5
    """
  rows = """
    NCR-4,Slab 1,2026-11-02,1041,accepted,S1;S3,34
    NCR-5,Slab 2,2026-11-09,1120,accepted,S1,34
    """
  undecided = """
    3 parts: 3 in doubt, 0 undersampled, 0 awaiting results, 0 supported

    Slab 1: in doubt
      load 1041 in run 1041 of C30/37 on 2026-11-02: in doubt
        S1, from 1041: passed, 34.5 against a minimum of 33 (day 28: 34, 35)
        results S1, S2, S3, taken as consecutive: failed, averaging 37 against a minimum of 38

    Slab 2: in doubt
      load 1120 in run 1120 of C30/37 on 2026-11-09: in doubt
        S2, from 1120: passed, 41.5 against a minimum of 33 (day 28: 41, 42)
        results S1, S2, S3, taken as consecutive: failed, averaging 37 against a minimum of 38

    Slab 3: in doubt
      load 1203 in run 1203 of C30/37 on 2026-11-16: in doubt
        S3, from 1203: passed, 35 against a minimum of 33 (day 28: 34.5, 35.5)
        results S1, S2, S3, taken as consecutive: failed, averaging 37 against a minimum of 38
    """
  decided = """
    3 parts: 2 in doubt, 0 undersampled, 0 awaiting results, 1 closed, 0 supported

    Slab 2: in doubt
      load 1120 in run 1120 of C30/37 on 2026-11-09: in doubt
        S2, from 1120: passed, 41.5 against a minimum of 33 (day 28: 41, 42)
        results S1, S2, S3, taken as consecutive: failed, averaging 37 against a minimum of 38
        NCR-5: accepted 1120, but doesn't cover S3

    Slab 3: in doubt
      load 1203 in run 1203 of C30/37 on 2026-11-16: in doubt
        S3, from 1203: passed, 35 against a minimum of 33 (day 28: 34.5, 35.5)
        results S1, S2, S3, taken as consecutive: failed, averaging 37 against a minimum of 38

    Slab 1: closed
      load 1041 in run 1041 of C30/37 on 2026-11-02: closed
        S1, from 1041: passed, 34.5 against a minimum of 33 (day 28: 34, 35)
        results S1, S2, S3, taken as consecutive: failed, averaging 37 against a minimum of 38
        NCR-4: accepted 1041
    """
  files = Files(loads, rules: "C30/37,1,,28,30,2,33,3,38").with_lab_reports([week1, week2, week3])
  expect_report(files, 1, undecided)
  expect_report(Files { ..files, decisions: decisions_heading + rows }, 1, decided)
}

test "a changed label is refused by its later file and line" with scenarios {
  week1 = lab_heading + """
    S1,a,1107,2026-11-09,C40/50,28,
    S1,b,1107,2026-11-09,C40/50,28,
    """
  week2 = lab_heading + """
    S1,a,1107,2026-11-09,C40/50,28,52
    S1,b,1108,2026-11-09,C40/50,28,53
    """
  expect_refusal(
    Files(two_columns, rules: column_rules).with_lab_reports([week1, week2]),
    "week2.csv:3: sample S1 has another ticket, date or mix in an earlier file",
  )
}

test "a cube that's twice in a later file is refused by that file and line" with scenarios {
  week1 = lab_heading + """
    S1,a,1107,2026-11-09,C40/50,28,
    S1,b,1107,2026-11-09,C40/50,28,
    """
  week2 = lab_heading + """
    S1,a,1107,2026-11-09,C40/50,28,52
    S1,b,1107,2026-11-09,C40/50,28,53
    S1,A,1107,2026-11-09,C40/50,28,52
    """
  expect_refusal(
    Files(one_column, rules: column_rules).with_lab_reports([week1, week2]),
    "week2.csv:4: cube A of sample S1 is already on line 2",
  )
}

test "a later report can't wipe out a failure" with scenarios {
  label = "1107,2026-11-09,C40/50"
  week1 = lab_heading + "S1,a,{label},28,50\nS1,b,{label},28,30"
  week2 = lab_heading + "S1,a,{label},28,50\nS1,b,{label}," + each("28,50", "28,", "7,30")
  expect_refusal(
    Files(one_column, rules: column_rules).with_lab_reports([week1, week2]),
    "week2.csv:3: cube b of sample S1 gave 30 on day 28 in an earlier file, which a later one can't change",
  )
}

test "a later report that's missing or has no headings isn't skipped" with scenarios {
  on_a_machine(() => {
    arguments = write_files(Files())
    write_file("blank", "")
    expect run_command("{arguments} absent week1.csv") == refusal("absent: no such file or folder")
    expect run_command("{arguments} blank") == refusal("blank:1: there's no column called sample")
  })
}

fn draw_either(seed: u64) -> Site {
  if seed % 2 == 0 { sites.draw(seed) } else { sites.draw_decided(seed) }
}

test "cutting the laboratory's file changes neither the report nor the exit code" (seed: u64)
    with scenarios {
  var rng = random.new(seed *% 3 +% 1)
  site = draw_either(seed)
  on_a_machine(() => {
    whole = run_on(Files.of(site))
    expect whole.exit_code <= 1
    expect run_on(Files.of(site).with_lab_reports(site.cut_reports(edit rng))) == whole
  })
}

test "weekly reports give the model's report on the cubes as they end up" (seed: u64)
    with scenarios {
  var rng = random.new(seed *% 3 +% 1)
  site = draw_either(seed)
  on_a_machine(() => _ = expect_as_modelled(site, site.weekly_reports(edit rng)))
}

test "a name in Turkish or Greek capitals is the same name" with scenarios {
  rules = "C30/37,1,,28,30,1,33,,"
  loads = """
    101,2026-11-02,C30/37,8,Kiriş 1;Kapı 1;Δοκός 1
    102,2026-11-02,C30/37,8,KİRİŞ 1;KAPI 1;ΔΟΚΟΣ 1
    """
  week1 = lab_heading + """
    Kiriş-1,a,101,2026-11-02,C30/37,28,45
    Kiriş-2,a,102,2026-11-02,C30/37,28,
    """
  week2 = lab_heading + """
    KİRİŞ-2,a,102,2026-11-02,C30/37,28,20
    """
  files = Files(loads, rules: rules).with_lab_reports([week1, week2])
  expect_report(files, 1, """
    3 parts: 3 in doubt, 0 undersampled, 0 awaiting results, 0 supported

    Kapı 1: in doubt
      load 101 in run 101 of C30/37 on 2026-11-02: supported
        Kiriş-1, from 101: passed, 45 against a minimum of 33 (day 28: 45)
      load 102 in run 102 of C30/37 on 2026-11-02: in doubt
        Kiriş-2, from 102: failed, 20 against a minimum of 33 (day 28: 20)

    Kiriş 1: in doubt
      load 101 in run 101 of C30/37 on 2026-11-02: supported
        Kiriş-1, from 101: passed, 45 against a minimum of 33 (day 28: 45)
      load 102 in run 102 of C30/37 on 2026-11-02: in doubt
        Kiriş-2, from 102: failed, 20 against a minimum of 33 (day 28: 20)

    Δοκός 1: in doubt
      load 101 in run 101 of C30/37 on 2026-11-02: supported
        Kiriş-1, from 101: passed, 45 against a minimum of 33 (day 28: 45)
      load 102 in run 102 of C30/37 on 2026-11-02: in doubt
        Kiriş-2, from 102: failed, 20 against a minimum of 33 (day 28: 20)
    """)
}

test "a dropped zero doesn't make two of a sample, a cube or a part" with scenarios {
  rules = "C30/37,1,,28,30,2,33,,"
  loads = """
    101,2026-11-02,C30/37,8,Col 1;Wall +3.5
    102,2026-11-02,C30/37,8,Col 01;Wall +3.05
    103,2026-11-02,C30/37,8,Col 10;Col 02
    """
  week1 = lab_heading + """
    01,01,101,2026-11-02,C30/37,28,45
    01,02,101,2026-11-02,C30/37,28,46
    02,01,102,2026-11-02,C30/37,28,20
    02,02,102,2026-11-02,C30/37,28,
    10,01,103,2026-11-02,C30/37,28,45
    """
  week2 = lab_heading + """
    2,2,102,2026-11-02,C30/37,28,21
    10,1,103,2026-11-02,C30/37,28,45
    """
  files = Files(loads, rules: rules).with_lab_reports([week1, week2])
  expect_report(files, 1, """
    5 parts: 2 in doubt, 0 undersampled, 2 awaiting results, 1 supported

    Col 1: in doubt
      load 101 in run 101 of C30/37 on 2026-11-02: supported
        01, from 101: passed, 45.5 against a minimum of 33 (day 28: 45, 46)
      load 102 in run 102 of C30/37 on 2026-11-02: in doubt
        02, from 102: failed, 20.5 against a minimum of 33 (day 28: 20, 21)

    Wall +3.05: in doubt
      load 102 in run 102 of C30/37 on 2026-11-02: in doubt
        02, from 102: failed, 20.5 against a minimum of 33 (day 28: 20, 21)

    Col 02: awaiting results
      load 103 in run 103 of C30/37 on 2026-11-02: awaiting results
        10, from 103: awaiting its 28-day result (day 28: 45)

    Col 10: awaiting results
      load 103 in run 103 of C30/37 on 2026-11-02: awaiting results
        10, from 103: awaiting its 28-day result (day 28: 45)

    Wall +3.5: supported
      load 101 in run 101 of C30/37 on 2026-11-02: supported
        01, from 101: passed, 45.5 against a minimum of 33 (day 28: 45, 46)
    """)
}
