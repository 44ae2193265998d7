// These tests run the real main on a simulated machine. So do those in end_to_end/, which has a
// file for each subject and uses these helpers.
import server/scenarios { CommandResult, run_command, write_file }
import ./fixtures { Files }

pub fn on_a_machine(scene: fn()) { scenarios.run(main, autostart: false, scene) }

// Writes the files as rules.csv, loads.csv, week1.csv and so on, and decisions.csv. Returns the
// command's arguments.
pub fn write_files(files: Files) -> Text {
  write_file("rules.csv", files.rules)
  write_file("loads.csv", files.log)
  var arguments = "rules.csv loads.csv"
  for at, report in files.lab_reports {
    write_file("week{at + 1}.csv", report)
    arguments.add(" week{at + 1}.csv")
  }

  if files.decisions is some(text) {
    write_file("decisions.csv", text)
    arguments.add(" --decisions decisions.csv")
  }

  arguments
}

pub fn run_on(files: Files) -> CommandResult { run_command(write_files(files)) }

pub fn expect_report(files: Files, exit_code: u8, lines: Str) {
  on_a_machine(() => expect run_on(files) == CommandResult { exit_code, stdout: lines + "\n" })
}

pub fn refusal(message: Str) -> CommandResult {
  CommandResult { exit_code: 2, stderr: "pours: {message}\n" }
}

pub fn expect_refusal(files: Files, message: Str) {
  on_a_machine(() => expect run_on(files) == refusal(message))
}

test "a site that's in order exits with 0" with scenarios {
  expect_report(Files("1,2027-03-01,A,8,Slab\n2,2027-03-01,A,8,Slab", "S1,a,2,,,28,35.5"), 0, """
    1 part: 0 in doubt, 0 undersampled, 0 awaiting results, 1 supported

    Slab: supported
      loads 1, 2 in run 1 to 2 of A on 2027-03-01: supported
        S1, from 2: passed, 35.5 against a minimum of 30 (day 28: 35.5)
    """)
}

test "lists the worst parts first, with their loads and samples" with scenarios {
  loads = """
    11,2027-03-01,V,8,Base
    12,2027-03-01,V,8,Base;Wall
    21,2027-03-02,V,8,Wall
    31,2027-03-03,V,8,Column
    41,2027-03-04,V,8,Beam
    51,2027-03-05,V,8,Stair
    """
  cubes = """
    S1,a,1?,,,28,31
    S1,b,1?,,,28,32
    S2,a,21,,,28,29
    S2,b,21,,,28,30
    S3,a,31,,,7,40
    S3,b,31,,,28,
    S4,a,41,,,56,40
    S5,a,51,,,28,12
    """
  expect_report(Files(loads, cubes), 1, """
    5 parts: 2 in doubt, 1 undersampled, 1 awaiting results, 1 supported

    Stair: in doubt
      load 51 in run 51 of V on 2027-03-05: in doubt
        S5, from 51: failed, with cubes under a minimum of 30 (day 28: 12)

    Wall: in doubt
      load 12 in run 11 to 12 of V on 2027-03-01: supported
        S1, from one of 11, 12: passed, 31.5 against a minimum of 30 (day 28: 31, 32)
      load 21 in run 21 of V on 2027-03-02: in doubt
        S2, from 21: failed, 29.5 against a minimum of 30 (day 28: 29, 30)

    Beam: undersampled
      load 41 in run 41 of V on 2027-03-04: undersampled
        S4, from 41: has no 28-day result, and later cubes don't count (day 56: 40)
        no sample counts for this run

    Column: awaiting results
      load 31 in run 31 of V on 2027-03-03: awaiting results
        S3, from 31: awaiting its 28-day result (day 7: 40; day 28: due)

    Base: supported
      loads 11, 12 in run 11 to 12 of V on 2027-03-01: supported
        S1, from one of 11, 12: passed, 31.5 against a minimum of 30 (day 28: 31, 32)

    Undersampled pours
      V on 2027-03-04: no sample counts for 1 of 1 run
        run 41, 8 m3

    Samples of uncertain identity
      S1, labelled ticket 1?, date *, mix *: fits several loads of one run, so it counts for that run (day 28: 31, 32)
        could be 11, 12 in run 11 to 12 of V on 2027-03-01
    """)
}

test "a name can't send control characters to the terminal" with scenarios {
  on_a_machine(() => {
    printed = run_on(Files("1,2027-03-01,A,8,Slab\u{1b}[2J"))
    expect printed.stdout.contains("Slab\u{fffd}[2J: undersampled")
  })
}
