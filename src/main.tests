// These tests run the real main on a simulated machine. So do those in end_to_end/, which has a
// file for each subject and uses these helpers.
import random
import server/scenarios { CommandResult, run_command, write_file }
import ./fixtures { Files, decisions_heading, lab_heading, usual_rules }
import ./model { Model }
import ./model_report { Expected }
import ./sites { Site }

pub fn on_a_machine(scene: fn()) { scenarios.run(main, autostart: false, scene) }

// Writes the files as rules.csv, loads.csv, week1.csv and so on, and decisions.csv. Returns the
// command's arguments.
pub fn write_files(files: Files) -> Text {
  write_file("rules.csv", files.rules)
  write_file("loads.csv", files.log)
  var arguments = "rules.csv loads.csv"
  for at, report in files.lab_reports {
    write_file("week{at + 1}.csv", report)
    arguments.add(" week{at + 1}.csv")
  }

  if files.decisions is some(text) {
    write_file("decisions.csv", text)
    arguments.add(" --decisions decisions.csv")
  }

  arguments
}

pub fn run_on(files: Files) -> CommandResult { run_command(write_files(files)) }

pub fn expect_report(files: Files, exit_code: u8, lines: Str) {
  on_a_machine(() => expect run_on(files) == CommandResult { exit_code, stdout: lines + "\n" })
}

pub fn refusal(message: Str) -> CommandResult {
  CommandResult { exit_code: 2, stderr: "pours: {message}\n" }
}

pub fn expect_refusal(files: Files, message: Str) {
  on_a_machine(() => expect run_on(files) == refusal(message))
}

test "a site that's in order exits with 0" with scenarios {
  expect_report(Files("1,2027-03-01,A,8,Slab\n2,2027-03-01,A,8,Slab", "S1,a,2,,,28,35.5"), 0, """
    1 part: 0 in doubt, 0 undersampled, 0 awaiting results, 1 supported

    Slab: supported
      loads 1, 2 in run 1 to 2 of A on 2027-03-01: supported
        S1, from 2: passed, 35.5 against a minimum of 30 (day 28: 35.5)
    """)
}

test "lists the worst parts first, with their loads and samples" with scenarios {
  loads = """
    11,2027-03-01,V,8,Base
    12,2027-03-01,V,8,Base;Wall
    21,2027-03-02,V,8,Wall
    31,2027-03-03,V,8,Column
    41,2027-03-04,V,8,Beam
    51,2027-03-05,V,8,Stair
    """
  cubes = """
    S1,a,1?,,,28,31
    S1,b,1?,,,28,32
    S2,a,21,,,28,29
    S2,b,21,,,28,30
    S3,a,31,,,7,40
    S3,b,31,,,28,
    S4,a,41,,,56,40
    S5,a,51,,,28,12
    """
  expect_report(Files(loads, cubes), 1, """
    5 parts: 2 in doubt, 1 undersampled, 1 awaiting results, 1 supported

    Stair: in doubt
      load 51 in run 51 of V on 2027-03-05: in doubt
        S5, from 51: failed, with cubes under a minimum of 30 (day 28: 12)

    Wall: in doubt
      load 12 in run 11 to 12 of V on 2027-03-01: supported
        S1, from one of 11, 12: passed, 31.5 against a minimum of 30 (day 28: 31, 32)
      load 21 in run 21 of V on 2027-03-02: in doubt
        S2, from 21: failed, 29.5 against a minimum of 30 (day 28: 29, 30)

    Beam: undersampled
      load 41 in run 41 of V on 2027-03-04: undersampled
        S4, from 41: has no 28-day result, and later cubes don't count (day 56: 40)
        no sample counts for this run

    Column: awaiting results
      load 31 in run 31 of V on 2027-03-03: awaiting results
        S3, from 31: awaiting its 28-day result (day 7: 40; day 28: due)

    Base: supported
      loads 11, 12 in run 11 to 12 of V on 2027-03-01: supported
        S1, from one of 11, 12: passed, 31.5 against a minimum of 30 (day 28: 31, 32)

    Undersampled pours
      V on 2027-03-04: no sample counts for 1 of 1 run
        run 41, 8 m3

    Samples of uncertain identity
      S1, labelled ticket 1?, date *, mix *: fits several loads of one run, so it counts for that run (day 28: 31, 32)
        could be 11, 12 in run 11 to 12 of V on 2027-03-01
    """)
}

test "a name can't send control characters to the terminal" with scenarios {
  on_a_machine(() => {
    printed = run_on(Files("1,2027-03-01,A,8,Slab\u{1b}[2J"))
    expect printed.stdout.contains("Slab\u{fffd}[2J: undersampled")
  })
}

test "a bad file is named, and nothing is reported" with scenarios {
  on_a_machine(() => {
    expect run_on(Files("1,2027-03-01,Z,8,Slab")) == refusal("loads.csv:2: mix Z has no rules")
    expect run_command("absent loads.csv week1.csv") == refusal("absent: no such file or folder")
    expect run_command("rules.csv loads.csv").exit_code == 2
  })
}

test "a no-break space doesn't split off a supported copy of a part" with scenarios {
  loads = "1,2027-03-01,A,8,Slab 1\n2,2027-03-02,A,8,Slab\u{a0}1"
  files = Files(loads, "S1,a,1,,,28,45\nS2,a,2,,,28,10")
  on_a_machine(() => expect run_on(files).stdout.starts_with("1 part: 1 in doubt,"))
}

test "an invisible character doesn't split a part, hide a load or count a cube twice"
    with scenarios {
  in_a_part = "1,2027-03-01,A,8,Slab\n2,2027-03-02,A,8,Slab\u{200b}"
  in_a_ticket = "11\u{200e},2027-03-01,A,8,Slab\n12,2027-03-02,A,8,Wall"
  on_a_machine(() => {
    expect run_on(Files(in_a_part, "S1,a,1,,,28,45\nS2,a,2,,,28,10")).stdout
      .starts_with("1 part: 1 in doubt,")
    expect run_on(Files(in_a_ticket, "S1,a,,2027-03-01,,28,45\nS2,a,1?,,,28,10")).stdout
      .starts_with("2 parts: 2 in doubt,")
    expect run_on(Files(in_a_ticket, "S1,a,12,,,28,45\nS1,\u{feff}a,12,,,28,45"))
      == refusal("week1.csv:3: cube a of sample S1 is already on line 2")
  })
}

test "two ditto marks don't swallow the row between them" with scenarios {
  joined = "a quoted cell seems to run into the next row, so take out its quotes or line breaks"
  loads = "1,2027-03-01,A,8,Slab\n2,2027-03-01,A,8,\"\n3,2027-03-01,A,8,\""
  expect_refusal(Files(loads, "S1,a,1,,,28,45"), "loads.csv:3: {joined}, and put ; between parts")

  report = "notes,{lab_heading}dry,S1,a,1,,,28,45\n\",S2,a,1,,,28,10\n\",S3,a,1,,,28,45"
  expect_refusal(Files("1,2027-03-01,A,8,Slab").with_lab_reports([report]), "week1.csv:3: {joined}")
}

test "parts that are listed with a comma or a line break are refused" with scenarios {
  cubes = "S1,a,1106,2026-11-02,C40/50,28,55\nS2,a,1107,2026-11-09,C40/50,28,20"
  (parts, shown) =
    each(("Column 1, Column 2", "Column 1, Column 2"), ("Column 1\nColumn 2", "Column 1 Column 2"))
  loads = "1106,2026-11-02,C40/50,6,Column 1\n1107,2026-11-09,C40/50,6,\"{parts}\""
  expect_refusal(
    Files(loads, cubes, "C40/50,3,,28,30,1,46,,"),
    "loads.csv:3: part {shown} has a comma or a line break in its name, so put ; between parts",
  )
}

test "a sample of mix A* can't pass for one of mix A" with scenarios {
  loads = "1,2027-03-01,A,8,Slab\n2,2027-03-01,A*,8,Wall"
  expect_refusal(
    Files(loads, "S1,a,1,2027-03-01,A*,28,35", usual_rules + "\nA*,2,,28,30,1,40,,"),
    "rules.csv:6: mix A* has a ? or a *, which only a sample's label may have",
  )
}

// Runs the command on the site with these files from the laboratory, and returns what the model
// expected of it.
fn expect_as_modelled(site: Site, lab_reports: [Text]) -> Expected {
  printed = run_on(Files.of(site).with_lab_reports(lab_reports))

  // Where a line has several right wordings, expect the one that was printed.
  expected = model_report.expected_of(Model(site))
  lines = printed.stdout.lines()
  var stdout = ""
  for at, wordings in expected.lines {
    stdout.add("{wordings.first_where(wording => lines.get(at) == wording[..]) else wordings[0]}\n")
  }

  expect printed == CommandResult { exit_code: expected.exit_code, stdout }
  expected
}

// Compares 1,000 fixed sites with the model, and expects each phrase in some report. Returns the
// first lines of the reports that were all clear.
fn expect_fixed_sites(draw: fn(u64) -> Site, phrases: [Text]) -> List<Text> {
  var unseen = copy phrases, all_clear = List<Text>()
  on_a_machine(
    () => for seed in 0..1000 {
      site = draw(u64(seed))
      expected = expect_as_modelled(site, [site.lab_report()])
      unseen.retain(phrase => not expected.lines.any(line => line[0].contains(phrase)))
      if expected.exit_code == 0 { all_clear.push(expected.lines[0][0]) }
    }
  )

  expect unseen == []
  all_clear
}

test "the whole report and the exit code match the model's" (seed: u64) with scenarios {
  site = sites.draw(seed)
  on_a_machine(() => _ = expect_as_modelled(site, [site.lab_report()]))
}

// These words are from every kind of line and verdict that the report has.
const every_kind_of_line: List<Text> = [
  "0 parts:",
  ": in doubt",
  ": undersampled",
  ": awaiting results",
  ": supported",
  "perhaps from one of",
  ": passed",
  ": failed, 2",
  "by its weakest cube",
  "with cubes under",
  "for another mix",
  "awaiting its",
  "later cubes don't count",
  "taken as consecutive",
  "results that must average",
  "no sample counts for 1 of 2 runs",
  "too few samples count",
  "has 1 of the 2 samples",
  "matches no load in the log, and it failed",
  "disagrees with the log",
  "fits several runs",
  "so it counts for that run",
  "too late to count",
]

test "so do those of 1,000 fixed sites, which have every kind of line between them" with scenarios {
  set_time_limit(120s)
  all_clear = expect_fixed_sites(sites.draw, every_kind_of_line)
  expect all_clear.any(summary => not summary.starts_with("0 parts:"))
}

test "with decisions, the whole report and the exit code match the model's" (seed: u64)
    with scenarios {
  site = sites.draw_decided(seed)
  on_a_machine(() => _ = expect_as_modelled(site, [site.lab_report()]))
}

test "so do those of 1,000 fixed sites with decisions, which have every kind of line"
    with scenarios {
  set_time_limit(120s)
  phrases: List<Text> = [": closed", ": removed", ": accepted", "cover S0", "cover S2, S1"]
  all_clear = expect_fixed_sites(sites.draw_decided, phrases)
  expect all_clear.any(summary => not summary.contains(" 0 closed"))
}

fn draw_either(seed: u64) -> Site {
  if seed % 2 == 0 { sites.draw(seed) } else { sites.draw_decided(seed) }
}

test "cutting the laboratory's file changes neither the report nor the exit code" (seed: u64)
    with scenarios {
  var rng = random.new(seed *% 3 +% 1)
  site = draw_either(seed)
  on_a_machine(() => {
    whole = run_on(Files.of(site))
    expect whole.exit_code <= 1
    expect run_on(Files.of(site).with_lab_reports(site.cut_reports(edit rng))) == whole
  })
}

test "weekly reports give the model's report on the cubes as they end up" (seed: u64)
    with scenarios {
  var rng = random.new(seed *% 3 +% 1)
  site = draw_either(seed)
  on_a_machine(() => _ = expect_as_modelled(site, site.weekly_reports(edit rng)))
}

test "a name in Turkish or Greek capitals is the same name" with scenarios {
  rules = "C30/37,1,,28,30,1,33,,"
  loads = """
    101,2026-11-02,C30/37,8,Kiriş 1;Kapı 1;Δοκός 1
    102,2026-11-02,C30/37,8,KİRİŞ 1;KAPI 1;ΔΟΚΟΣ 1
    """
  week1 = lab_heading + """
    Kiriş-1,a,101,2026-11-02,C30/37,28,45
    Kiriş-2,a,102,2026-11-02,C30/37,28,
    """
  week2 = lab_heading + """
    KİRİŞ-2,a,102,2026-11-02,C30/37,28,20
    """
  files = Files(loads, rules: rules).with_lab_reports([week1, week2])
  expect_report(files, 1, """
    3 parts: 3 in doubt, 0 undersampled, 0 awaiting results, 0 supported

    Kapı 1: in doubt
      load 101 in run 101 of C30/37 on 2026-11-02: supported
        Kiriş-1, from 101: passed, 45 against a minimum of 33 (day 28: 45)
      load 102 in run 102 of C30/37 on 2026-11-02: in doubt
        Kiriş-2, from 102: failed, 20 against a minimum of 33 (day 28: 20)

    Kiriş 1: in doubt
      load 101 in run 101 of C30/37 on 2026-11-02: supported
        Kiriş-1, from 101: passed, 45 against a minimum of 33 (day 28: 45)
      load 102 in run 102 of C30/37 on 2026-11-02: in doubt
        Kiriş-2, from 102: failed, 20 against a minimum of 33 (day 28: 20)

    Δοκός 1: in doubt
      load 101 in run 101 of C30/37 on 2026-11-02: supported
        Kiriş-1, from 101: passed, 45 against a minimum of 33 (day 28: 45)
      load 102 in run 102 of C30/37 on 2026-11-02: in doubt
        Kiriş-2, from 102: failed, 20 against a minimum of 33 (day 28: 20)
    """)
}

test "a dropped zero doesn't make two of a sample, a cube or a part" with scenarios {
  rules = "C30/37,1,,28,30,2,33,,"
  loads = """
    101,2026-11-02,C30/37,8,Col 1;Wall +3.5
    102,2026-11-02,C30/37,8,Col 01;Wall +3.05
    103,2026-11-02,C30/37,8,Col 10;Col 02
    """
  week1 = lab_heading + """
    01,01,101,2026-11-02,C30/37,28,45
    01,02,101,2026-11-02,C30/37,28,46
    02,01,102,2026-11-02,C30/37,28,20
    02,02,102,2026-11-02,C30/37,28,
    10,01,103,2026-11-02,C30/37,28,45
    """
  week2 = lab_heading + """
    2,2,102,2026-11-02,C30/37,28,21
    10,1,103,2026-11-02,C30/37,28,45
    """
  files = Files(loads, rules: rules).with_lab_reports([week1, week2])
  expect_report(files, 1, """
    5 parts: 2 in doubt, 0 undersampled, 2 awaiting results, 1 supported

    Col 1: in doubt
      load 101 in run 101 of C30/37 on 2026-11-02: supported
        01, from 101: passed, 45.5 against a minimum of 33 (day 28: 45, 46)
      load 102 in run 102 of C30/37 on 2026-11-02: in doubt
        02, from 102: failed, 20.5 against a minimum of 33 (day 28: 20, 21)

    Wall +3.05: in doubt
      load 102 in run 102 of C30/37 on 2026-11-02: in doubt
        02, from 102: failed, 20.5 against a minimum of 33 (day 28: 20, 21)

    Col 02: awaiting results
      load 103 in run 103 of C30/37 on 2026-11-02: awaiting results
        10, from 103: awaiting its 28-day result (day 28: 45)

    Col 10: awaiting results
      load 103 in run 103 of C30/37 on 2026-11-02: awaiting results
        10, from 103: awaiting its 28-day result (day 28: 45)

    Wall +3.5: supported
      load 101 in run 101 of C30/37 on 2026-11-02: supported
        01, from 101: passed, 45.5 against a minimum of 33 (day 28: 45, 46)
    """)
}
