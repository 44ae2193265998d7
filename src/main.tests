// These tests run the real main on a simulated machine.
import server/scenarios { CommandResult, run_command, write_file }
import ./fixtures { decisions_heading, lab_heading, log_heading, rules, rules_heading }
import ./model { Model }
import ./model_report
import ./sites { Site }

fn with_site(loads: Str, cubes: Str, scene: fn()) {
  scenarios.run(main, autostart: false, files: [("rules", rules)], () => {
    write_file("loads", log_heading + loads)
    write_file("cubes", lab_heading + cubes)
    scene()
  })
}

fn expect_report(loads: Str, cubes: Str, exit_code: u8, lines: Str) {
  expect_report_under(rules, loads, cubes, exit_code, lines)
}

fn expect_report_under(rules_file: Str, loads: Str, cubes: Str, exit_code: u8, lines: Str) {
  with_site(loads, cubes, () => {
    write_file("rules", rules_file)
    expect run_command("rules loads cubes") == CommandResult { exit_code, stdout: lines + "\n" }
  })
}

test "a site that's in order exits with 0" with scenarios {
  expect_report("1,2027-03-01,A,8,Slab\n2,2027-03-01,A,8,Slab", "S1,a,2,,,28,35.5", 0, """
    1 part: 0 in doubt, 0 undersampled, 0 awaiting results, 1 supported

    Slab: supported
      loads 1, 2 in run 1 to 2 of A on 2027-03-01: supported
        S1, from 2: passed, 35.5 against a minimum of 30 (day 28: 35.5)
    """)
}

test "lists the worst parts first, with their loads and samples" with scenarios {
  loads = """
    11,2027-03-01,V,8,Base
    12,2027-03-01,V,8,Base;Wall
    21,2027-03-02,V,8,Wall
    31,2027-03-03,V,8,Column
    41,2027-03-04,V,8,Beam
    51,2027-03-05,V,8,Stair
    """
  cubes = """
    S1,a,1?,,,28,31
    S1,b,1?,,,28,32
    S2,a,21,,,28,29
    S2,b,21,,,28,30
    S3,a,31,,,7,40
    S3,b,31,,,28,
    S4,a,41,,,56,40
    S5,a,51,,,28,12
    """
  expect_report(loads, cubes, 1, """
    5 parts: 2 in doubt, 1 undersampled, 1 awaiting results, 1 supported

    Stair: in doubt
      load 51 in run 51 of V on 2027-03-05: in doubt
        S5, from 51: failed, with cubes under a minimum of 30 (day 28: 12)

    Wall: in doubt
      load 12 in run 11 to 12 of V on 2027-03-01: supported
        S1, from one of 11, 12: passed, 31.5 against a minimum of 30 (day 28: 31, 32)
      load 21 in run 21 of V on 2027-03-02: in doubt
        S2, from 21: failed, 29.5 against a minimum of 30 (day 28: 29, 30)

    Beam: undersampled
      load 41 in run 41 of V on 2027-03-04: undersampled
        S4, from 41: has no 28-day result, and later cubes don't count (day 56: 40)
        no sample counts for this run

    Column: awaiting results
      load 31 in run 31 of V on 2027-03-03: awaiting results
        S3, from 31: awaiting its 28-day result (day 7: 40; day 28: due)

    Base: supported
      loads 11, 12 in run 11 to 12 of V on 2027-03-01: supported
        S1, from one of 11, 12: passed, 31.5 against a minimum of 30 (day 28: 31, 32)

    Undersampled pours
      V on 2027-03-04: no sample counts for 1 of 1 run
        run 41, 8 m3

    Samples of uncertain identity
      S1, labelled ticket 1?, date *, mix *: fits several loads of one run, so it counts for that run (day 28: 31, 32)
        could be 11, 12 in run 11 to 12 of V on 2027-03-01
    """)
}

test "explains each sample that can't be placed, and each run that's left without one"
    with scenarios {
  loads = """
    11,2027-03-01,A,8,Slab
    12,2027-03-01,A,7.5,Slab
    13,2027-03-01,A,8,Slab
    14,2027-03-01,B,8,Wall
    """
  cubes = """
    S1,a,13,2027-03-01,A,28,45
    S2,a,1?,2027-03-01,,28,35
    S3,a,14,2027-03-09,B,28,45
    """
  expect_report(loads, cubes, 1, """
    2 parts: 2 in doubt, 0 undersampled, 0 awaiting results, 0 supported

    Slab: in doubt
      loads 11, 12 in run 11 to 12 of A on 2027-03-01: in doubt
        S2, perhaps from one of 11, 12: failed for another mix that it could be (day 28: 35)
        no sample counts for this run
      load 13 in run 13 of A on 2027-03-01: in doubt
        S1, from 13: passed, 45 against a minimum of 30 (day 28: 45)
        S2, perhaps from 13: failed for another mix that it could be (day 28: 35)

    Wall: in doubt
      load 14 in run 14 of B on 2027-03-01: in doubt
        S2, perhaps from 14: failed, 35 against a minimum of 40 (day 28: 35)
        S3, perhaps from 14: passed, 45 against a minimum of 40 (day 28: 45)
        no sample counts for this run

    Undersampled pours
      A on 2027-03-01: no sample counts for 1 of 2 runs
        run 11 to 12, 15.5 m3
      B on 2027-03-01: no sample counts for 1 of 1 run
        run 14, 8 m3

    Samples of uncertain identity
      S2, labelled ticket 1?, date 2027-03-01, mix *: fits several runs, so it counts for none, and it failed (day 28: 35)
        could be 11, 12 in run 11 to 12 of A on 2027-03-01
        could be 13 in run 13 of A on 2027-03-01
        could be 14 in run 14 of B on 2027-03-01
      S3, labelled ticket 14, date 2027-03-09, mix B: disagrees with the log, so it counts for no run (day 28: 45)
        could be 14 in run 14 of B on 2027-03-01
    """)
}

test "a sample that matches no load needs attention, even if every part is supported"
    with scenarios {
  expect_report("1,2027-03-01,A,8,Slab", "S1,a,1,,,28,35\nS2,a,9,2027-04-01,A,28,30", 1, """
    1 part: 0 in doubt, 0 undersampled, 0 awaiting results, 1 supported; 1 sample matches no load

    Slab: supported
      load 1 in run 1 of A on 2027-03-01: supported
        S1, from 1: passed, 35 against a minimum of 30 (day 28: 35)

    Samples of uncertain identity
      S2, labelled ticket 9, date 2027-04-01, mix A: matches no load in the log (day 28: 30)
    """)
}

test "with an empty log, a failure matches no load" with scenarios {
  expect_report("", "S1,a,9,2027-04-01,A,28,20", 1, """
    0 parts: 0 in doubt, 0 undersampled, 0 awaiting results, 0 supported; 1 sample matches no load

    Samples of uncertain identity
      S1, labelled ticket 9, date 2027-04-01, mix A: matches no load in the log, and it failed (day 28: 20)
    """)
}

const two_grades = rules_heading + "C30/37,3,,28,30,1,33,,\nC40/50,3,,28,30,1,46,,"

test "a failure whose label shows only a date puts that day's loads in doubt" with scenarios {
  loads = """
    1041,2026-11-02,C30/37,8,Slab 1
    1107,2026-11-09,C40/50,6,Column 1
    """
  cubes = """
    S1,a,1041,2026-11-02,C30/37,28,42
    S2,a,1107,2026-11-09,C40/50,28,55
    S3,a,?,2026-11-02,?,28,12
    """
  expect_report_under(two_grades, loads, cubes, 1, """
    2 parts: 1 in doubt, 0 undersampled, 0 awaiting results, 1 supported

    Slab 1: in doubt
      load 1041 in run 1041 of C30/37 on 2026-11-02: in doubt
        S1, from 1041: passed, 42 against a minimum of 33 (day 28: 42)
        S3, perhaps from 1041: failed, 12 against a minimum of 33 (day 28: 12)

    Column 1: supported
      load 1107 in run 1107 of C40/50 on 2026-11-09: supported
        S2, from 1107: passed, 55 against a minimum of 46 (day 28: 55)

    Samples of uncertain identity
      S3, labelled ticket ?, date 2026-11-02, mix ?: disagrees with the log, so it counts for no run, and it failed (day 28: 12)
        could be 1041 in run 1041 of C30/37 on 2026-11-02
    """)
}

test "a failure whose label is only right about its mix puts that mix in doubt" with scenarios {
  loads = """
    1041,2026-11-02,C30/37,8,Slab 1
    1107,2026-11-09,C40/50,6,Column 1
    1230,2026-12-21,C30/37,8,Slab 2
    """
  cubes = """
    S1,a,1041,2026-11-02,C30/37,28,42
    S2,a,1107,2026-11-09,C40/50,28,55
    S3,a,1230,2026-12-21,C30/37,28,41
    S4,a,7041,2026-11-03,C30/37,28,30
    """
  expect_report_under(two_grades, loads, cubes, 1, """
    3 parts: 2 in doubt, 0 undersampled, 0 awaiting results, 1 supported

    Slab 1: in doubt
      load 1041 in run 1041 of C30/37 on 2026-11-02: in doubt
        S1, from 1041: passed, 42 against a minimum of 33 (day 28: 42)
        S4, perhaps from 1041: failed, 30 against a minimum of 33 (day 28: 30)

    Slab 2: in doubt
      load 1230 in run 1230 of C30/37 on 2026-12-21: in doubt
        S3, from 1230: passed, 41 against a minimum of 33 (day 28: 41)
        S4, perhaps from 1230: failed, 30 against a minimum of 33 (day 28: 30)

    Column 1: supported
      load 1107 in run 1107 of C40/50 on 2026-11-09: supported
        S2, from 1107: passed, 55 against a minimum of 46 (day 28: 55)

    Samples of uncertain identity
      S4, labelled ticket 7041, date 2026-11-03, mix C30/37: disagrees with the log, so it counts for no run, and it failed (day 28: 30)
        could be 1041 in run 1041 of C30/37 on 2026-11-02
        could be 1230 in run 1230 of C30/37 on 2026-12-21
    """)
}

test "a failure whose label is right about nothing puts every load in doubt" with scenarios {
  loads = """
    1041,2026-11-02,C30/37,8,Slab 1
    1107,2026-11-09,C40/50,6,Column 1
    """
  cubes = """
    S1,a,1041,2026-11-02,C30/37,28,42
    S2,a,1107,2026-11-09,C40/50,28,55
    S3,a,,2026-11-03,PUMP4,28,40
    """
  expect_report_under(two_grades, loads, cubes, 1, """
    2 parts: 2 in doubt, 0 undersampled, 0 awaiting results, 0 supported

    Column 1: in doubt
      load 1107 in run 1107 of C40/50 on 2026-11-09: in doubt
        S2, from 1107: passed, 55 against a minimum of 46 (day 28: 55)
        S3, perhaps from 1107: failed, 40 against a minimum of 46 (day 28: 40)

    Slab 1: in doubt
      load 1041 in run 1041 of C30/37 on 2026-11-02: in doubt
        S1, from 1041: passed, 42 against a minimum of 33 (day 28: 42)
        S3, perhaps from 1041: failed for another mix that it could be (day 28: 40)

    Samples of uncertain identity
      S3, labelled ticket *, date 2026-11-03, mix PUMP4: disagrees with the log, so it counts for no run, and it failed (day 28: 40)
        could be 1041 in run 1041 of C30/37 on 2026-11-02
        could be 1107 in run 1107 of C40/50 on 2026-11-09
    """)
}

test "a sample that matches no load is judged by the mix that it names" with scenarios {
  loads = """
    1041,2026-11-02,C30/37,8,Slab 1
    1107,2026-11-09,C40/50,6,Column 1
    """
  cubes = """
    S1,a,1041,2026-11-02,C30/37,28,42
    S2,a,1107,2026-11-09,C40/50,28,55
    S3,a,7041,2026-11-09,C30/37,28,42
    """
  expect_report_under(two_grades, loads, cubes, 1, """
    2 parts: 0 in doubt, 0 undersampled, 0 awaiting results, 2 supported; 1 sample matches no load

    Column 1: supported
      load 1107 in run 1107 of C40/50 on 2026-11-09: supported
        S2, from 1107: passed, 55 against a minimum of 46 (day 28: 55)

    Slab 1: supported
      load 1041 in run 1041 of C30/37 on 2026-11-02: supported
        S1, from 1041: passed, 42 against a minimum of 33 (day 28: 42)

    Samples of uncertain identity
      S3, labelled ticket 7041, date 2026-11-09, mix C30/37: matches no load in the log (day 28: 42)
    """)
}

test "names the results behind a weak group, or says that there are too few" with scenarios {
  loads = "1,2027-03-01,G,8,Slab\n2,2027-03-02,G,8,Slab\n3,2027-03-03,G,8,Slab"
  two_results = "S1,a,1,,,28,36\nS2,a,2,,,28,32\n"
  expect_report(loads, two_results + "S3,a,3,,,28,", 1, """
    1 part: 0 in doubt, 0 undersampled, 1 awaiting results, 0 supported

    Slab: awaiting results
      load 1 in run 1 of G on 2027-03-01: supported
        S1, from 1: passed, 36 against a minimum of 30 (day 28: 36)
      load 2 in run 2 of G on 2027-03-02: awaiting results
        S2, from 2: passed, 32 against a minimum of 30 (day 28: 32)
        the mix has 2 of the 3 results that must average 35
      load 3 in run 3 of G on 2027-03-03: awaiting results
        S3, from 3: awaiting its 28-day result (day 28: due)
    """)
  expect_report(loads, two_results + "S3,a,3,,,28,36", 1, """
    1 part: 1 in doubt, 0 undersampled, 0 awaiting results, 0 supported

    Slab: in doubt
      load 1 in run 1 of G on 2027-03-01: in doubt
        S1, from 1: passed, 36 against a minimum of 30 (day 28: 36)
        results S1, S2, S3, taken as consecutive: failed, averaging 34.66 against a minimum of 35
      load 2 in run 2 of G on 2027-03-02: in doubt
        S2, from 2: passed, 32 against a minimum of 30 (day 28: 32)
        results S1, S2, S3, taken as consecutive: failed, averaging 34.66 against a minimum of 35
      load 3 in run 3 of G on 2027-03-03: in doubt
        S3, from 3: passed, 36 against a minimum of 30 (day 28: 36)
        results S1, S2, S3, taken as consecutive: failed, averaging 34.66 against a minimum of 35
    """)
}

const groups_of_three = rules_heading + "C30/37,1,,28,30,2,31,3,35"

test "a failed sample that lost a cube still stands in a group" with scenarios {
  loads = """
    101,2026-11-02,C30/37,8,Bay 1
    102,2026-11-03,C30/37,8,Bay 2
    103,2026-11-04,C30/37,8,Bay 3
    """
  cubes = """
    S1,a,101,2026-11-02,C30/37,28,36
    S1,b,101,2026-11-02,C30/37,28,36
    S2,a,102,2026-11-03,C30/37,28,10
    S3,a,103,2026-11-04,C30/37,28,36
    S3,b,103,2026-11-04,C30/37,28,36
    """
  expect_report_under(groups_of_three, loads, cubes, 1, """
    3 parts: 3 in doubt, 0 undersampled, 0 awaiting results, 0 supported

    Bay 1: in doubt
      load 101 in run 101 of C30/37 on 2026-11-02: in doubt
        S1, from 101: passed, 36 against a minimum of 31 (day 28: 36, 36)
        results S1, S2, S3, taken as consecutive: failed, averaging 27.33 against a minimum of 35

    Bay 2: in doubt
      load 102 in run 102 of C30/37 on 2026-11-03: in doubt
        S2, from 102: failed, with cubes under a minimum of 31 (day 28: 10)
        results S1, S2, S3, taken as consecutive: failed, averaging 27.33 against a minimum of 35

    Bay 3: in doubt
      load 103 in run 103 of C30/37 on 2026-11-04: in doubt
        S3, from 103: passed, 36 against a minimum of 31 (day 28: 36, 36)
        results S1, S2, S3, taken as consecutive: failed, averaging 27.33 against a minimum of 35
    """)
}

test "a late failure stands in a group by its lowest cube, and an awaited sample doesn't"
    with scenarios {
  loads = """
    101,2026-11-02,C30/37,8,Bay 1
    102,2026-11-03,C30/37,8,Bay 2
    103,2026-11-04,C30/37,8,Bay 3
    104,2026-11-05,C30/37,8,Bay 4
    """
  cubes = """
    S1,a,101,2026-11-02,C30/37,28,38
    S1,b,101,2026-11-02,C30/37,28,38
    S2,a,102,2026-11-03,C30/37,28,45
    S2,b,102,2026-11-03,C30/37,28,
    S3,a,103,2026-11-04,C30/37,28,38
    S3,b,103,2026-11-04,C30/37,28,38
    S4,a,104,2026-11-05,C30/37,56,28
    S4,b,104,2026-11-05,C30/37,56,32
    """
  expect_report_under(groups_of_three, loads, cubes, 1, """
    4 parts: 4 in doubt, 0 undersampled, 0 awaiting results, 0 supported

    Bay 1: in doubt
      load 101 in run 101 of C30/37 on 2026-11-02: in doubt
        S1, from 101: passed, 38 against a minimum of 31 (day 28: 38, 38)
        results S1, S3, S4, taken as consecutive: failed, averaging 34.66 against a minimum of 35

    Bay 2: in doubt
      load 102 in run 102 of C30/37 on 2026-11-03: in doubt
        S2, from 102: awaiting its 28-day result (day 28: 45, due)
        results S1, S3, S4, taken as consecutive: failed, averaging 34.66 against a minimum of 35

    Bay 3: in doubt
      load 103 in run 103 of C30/37 on 2026-11-04: in doubt
        S3, from 103: passed, 38 against a minimum of 31 (day 28: 38, 38)
        results S1, S3, S4, taken as consecutive: failed, averaging 34.66 against a minimum of 35

    Bay 4: in doubt
      load 104 in run 104 of C30/37 on 2026-11-05: in doubt
        S4, from 104: failed, with cubes under a minimum of 31 (day 56: 28, 32)
        no sample counts for this run
        results S1, S3, S4, taken as consecutive: failed, averaging 34.66 against a minimum of 35

    Undersampled pours
      C30/37 on 2026-11-05: no sample counts for 1 of 1 run
        run 104, 8 m3
    """)
}

test "a failed sample with no result doesn't give a mix enough results" with scenarios {
  loads = """
    101,2026-11-02,C30/37,8,Bay 1
    102,2026-11-03,C30/37,8,Bay 2
    103,2026-11-04,C30/37,8,Bay 3
    """
  cubes = """
    S1,a,101,2026-11-02,C30/37,28,33
    S1,b,101,2026-11-02,C30/37,28,33
    S2,a,102,2026-11-03,C30/37,28,30
    S2,b,102,2026-11-03,C30/37,28,
    S3,a,103,2026-11-04,C30/37,28,45
    S3,b,103,2026-11-04,C30/37,28,45
    """
  expect_report_under(groups_of_three, loads, cubes, 1, """
    3 parts: 1 in doubt, 0 undersampled, 1 awaiting results, 1 supported

    Bay 2: in doubt
      load 102 in run 102 of C30/37 on 2026-11-03: in doubt
        S2, from 102: failed, with cubes under a minimum of 31 (day 28: 30, due)

    Bay 1: awaiting results
      load 101 in run 101 of C30/37 on 2026-11-02: awaiting results
        S1, from 101: passed, 33 against a minimum of 31 (day 28: 33, 33)
        the mix has 2 of the 3 results that must average 35

    Bay 3: supported
      load 103 in run 103 of C30/37 on 2026-11-04: supported
        S3, from 103: passed, 45 against a minimum of 31 (day 28: 45, 45)
    """)
}

test "a sample that was only crushed late counts for no run, even if it failed" with scenarios {
  loads = "11,2027-03-01,A,8,Slab\n12,2027-03-01,A,8,Slab"
  expect_report(loads, "S1,a,1?,,,56,20", 1, """
    1 part: 1 in doubt, 0 undersampled, 0 awaiting results, 0 supported

    Slab: in doubt
      loads 11, 12 in run 11 to 12 of A on 2027-03-01: in doubt
        S1, from one of 11, 12: failed, with cubes under a minimum of 30 (day 56: 20)
        no sample counts for this run

    Undersampled pours
      A on 2027-03-01: no sample counts for 1 of 1 run
        run 11 to 12, 16 m3

    Samples of uncertain identity
      S1, labelled ticket 1?, date *, mix *: fits several loads of one run, but is too late to count for it, and it failed (day 56: 20)
        could be 11, 12 in run 11 to 12 of A on 2027-03-01
    """)
}

test "a truck that's over the volume limit needs a sample for each such volume" with scenarios {
  loads = "1,2027-03-01,V,40,Slab\n2,2027-03-01,V,40.001,Wall"
  var cubes = ""
  for (sample, ticket) in [("S1", 1), ("S2", 1), ("S3", 2), ("S4", 2)] {
    cubes.add("{sample},a,{ticket},,,28,45\n{sample},b,{ticket},,,28,45\n")
  }

  expect_report(loads, cubes, 1, """
    2 parts: 0 in doubt, 1 undersampled, 0 awaiting results, 1 supported

    Wall: undersampled
      load 2 in run 2 of V on 2027-03-01: undersampled
        S3, from 2: passed, 45 against a minimum of 30 (day 28: 45, 45)
        S4, from 2: passed, 45 against a minimum of 30 (day 28: 45, 45)
        this run has 2 of the 3 samples that its 40.001 m3 needs

    Slab: supported
      load 1 in run 1 of V on 2027-03-01: supported
        S1, from 1: passed, 45 against a minimum of 30 (day 28: 45, 45)
        S2, from 1: passed, 45 against a minimum of 30 (day 28: 45, 45)

    Undersampled pours
      V on 2027-03-01: too few samples count for 1 of 2 runs
        run 2, 40.001 m3
    """)
}

test "a name can't send control characters to the terminal" with scenarios {
  with_site("1,2027-03-01,A,8,Slab\u{1b}[2J", "", () => {
    expect run_command("rules loads cubes").stdout.contains("Slab\u{fffd}[2J: undersampled")
  })
}

test "a bad file is named, and nothing is reported" with scenarios {
  with_site("1,2027-03-01,Z,8,Slab", "", () => {
    expect run_command("rules loads cubes")
      == CommandResult { exit_code: 2, stderr: "pours: loads:2: mix Z has no rules\n" }
    expect run_command("absent loads cubes")
      == CommandResult { exit_code: 2, stderr: "pours: absent: no such file or folder\n" }
    expect run_command("rules loads").exit_code == 2
  })
}

test "a no-break space doesn't split off a supported copy of a part" with scenarios {
  loads = "1,2027-03-01,A,8,Slab 1\n2,2027-03-02,A,8,Slab\u{a0}1"
  with_site(loads, "S1,a,1,,,28,45\nS2,a,2,,,28,10", () => {
    expect run_command("rules loads cubes").stdout.starts_with("1 part: 1 in doubt,")
  })
}

test "an invisible character doesn't split a part, hide a load or count a cube twice"
    with scenarios {
  loads = "1,2027-03-01,A,8,Slab\n2,2027-03-02,A,8,Slab\u{200b}"
  with_site(loads, "S1,a,1,,,28,45\nS2,a,2,,,28,10", () => {
    expect run_command("rules loads cubes").stdout.starts_with("1 part: 1 in doubt,")

    write_file("loads", log_heading + "11\u{200e},2027-03-01,A,8,Slab\n12,2027-03-02,A,8,Wall")
    write_file("cubes", lab_heading + "S1,a,,2027-03-01,,28,45\nS2,a,1?,,,28,10")
    expect run_command("rules loads cubes").stdout.starts_with("2 parts: 2 in doubt,")

    write_file("cubes", lab_heading + "S1,a,12,,,28,45\nS1,\u{feff}a,12,,,28,45")
    expect run_command("rules loads cubes").stderr
      == "pours: cubes:3: cube a of sample S1 is already on line 2\n"
  })
}

test "two ditto marks don't swallow the row between them" with scenarios {
  refusal = "a quoted cell seems to run into the next row, so take out its quotes or line breaks"
  with_site("", "S1,a,1,,,28,45", () => {
    write_file(
      "loads",
      log_heading + "1,2027-03-01,A,8,Slab\n2,2027-03-01,A,8,\"\n3,2027-03-01,A,8,\"",
    )
    expect run_command("rules loads cubes") == CommandResult {
      exit_code: 2,
      stderr: "pours: loads:3: {refusal}, and put ; between parts\n",
    }

    write_file("loads", log_heading + "1,2027-03-01,A,8,Slab")
    write_file(
      "cubes",
      "notes,{lab_heading}dry,S1,a,1,,,28,45\n\",S2,a,1,,,28,10\n\",S3,a,1,,,28,45",
    )
    expect run_command("rules loads cubes")
      == CommandResult { exit_code: 2, stderr: "pours: cubes:3: {refusal}\n" }
  })
}

test "parts that are listed with a comma or a line break are refused" with scenarios {
  cubes = "S1,a,1106,2026-11-02,C40/50,28,55\nS2,a,1107,2026-11-09,C40/50,28,20"
  (parts, shown) =
    each(("Column 1, Column 2", "Column 1, Column 2"), ("Column 1\nColumn 2", "Column 1 Column 2"))
  loads = "1106,2026-11-02,C40/50,6,Column 1\n1107,2026-11-09,C40/50,6,\"{parts}\""
  with_site(loads, cubes, () => {
    write_file("rules", two_grades)
    expect run_command("rules loads cubes") == CommandResult {
      exit_code: 2,
      stderr: "pours: loads:3: part {shown} has a comma or a line break in its name, so put ; between parts\n",
    }
  })
}

test "a sample of mix A* can't pass for one of mix A" with scenarios {
  with_site("1,2027-03-01,A,8,Slab\n2,2027-03-01,A*,8,Wall", "S1,a,1,2027-03-01,A*,28,35", () => {
    write_file("rules", rules + "\nA*,2,,28,30,1,40,,")
    expect run_command("rules loads cubes") == CommandResult {
      exit_code: 2,
      stderr: "pours: rules:6: mix A* has a ? or a *, which only a sample's label may have\n",
    }
  })
}

fn expect_the_models_report(site: Site) {
  files = [("rules", site.rules()), ("loads", site.log()), ("cubes", site.lab_report())]
  for (name, text) in files { write_file(name, text) }
  printed = run_command("rules loads cubes")

  // Where a line has several right wordings, expect the one that was printed.
  expected = model_report.expected_of(Model(site))
  lines = printed.stdout.lines()
  var stdout = ""
  for at, wordings in expected.lines {
    stdout.add("{wordings.first_where(wording => lines.get(at) == wording[..]) else wordings[0]}\n")
  }

  expect printed == CommandResult { exit_code: expected.exit_code, stdout }
}

test "the whole report and the exit code match the model's" (seed: u64) with scenarios {
  scenarios.run(main, autostart: false, () => expect_the_models_report(sites.draw(seed)))
}

// These words are from every kind of line and verdict that the report has.
const phrases: List<Text> = [
  "0 parts:",
  ": in doubt",
  ": undersampled",
  ": awaiting results",
  ": supported",
  "perhaps from one of",
  ": passed",
  ": failed, 2",
  "with cubes under",
  "for another mix",
  "awaiting its",
  "later cubes don't count",
  "taken as consecutive",
  "results that must average",
  "no sample counts for 1 of 2 runs",
  "too few samples count",
  "has 1 of the 2 samples",
  "matches no load in the log, and it failed",
  "disagrees with the log",
  "fits several runs",
  "so it counts for that run",
  "too late to count",
]

test "so do those of 1,000 fixed sites, which have every kind of line between them" with scenarios {
  set_time_limit(120s)
  var unseen = phrases, all_clear = 0
  scenarios.run(
    main,
    autostart: false,
    () => for seed in 0..1000 {
      site = sites.draw(u64(seed))
      expect_the_models_report(site)

      expected = model_report.expected_of(Model(site))
      unseen.retain(phrase => not expected.lines.any(line => line[0].contains(phrase)))
      if expected.exit_code == 0 and not site.loads.is_empty() { all_clear += 1 }
    },
  )

  expect unseen == [] and all_clear > 0
}

fn expect_decided(loads: Str, cubes: Str, rows: Str, exit_code: u8, lines: Str) {
  with_site(loads, cubes, () => {
    write_file("decisions", decisions_heading + rows)
    expect run_command("rules loads cubes --decisions decisions")
      == CommandResult { exit_code, stdout: lines + "\n" }
  })
}

test "a file with no decisions only adds their count to the first line" with scenarios {
  expect_decided("1,2027-03-01,A,8,Slab", "S1,a,1,,,28,35", "", 0, """
    1 part: 0 in doubt, 0 undersampled, 0 awaiting results, 0 closed, 1 supported

    Slab: supported
      load 1 in run 1 of A on 2027-03-01: supported
        S1, from 1: passed, 35 against a minimum of 30 (day 28: 35)
    """)
}

test "a removed load is closed even if it was supported, and comes after the run's others"
    with scenarios {
  loads = "1,2027-03-01,A,8,Slab\n2,2027-03-01,A,8,Slab"
  expect_decided(loads, "S1,a,1,,,28,35", "N\u{1b}1,Slab,2027-03-01,1,removed,,", 0, """
    1 part: 0 in doubt, 0 undersampled, 0 awaiting results, 1 closed, 0 supported

    Slab: closed
      load 2 in run 1 to 2 of A on 2027-03-01: supported
        S1, from 1: passed, 35 against a minimum of 30 (day 28: 35)
      load 1 in run 1 to 2 of A on 2027-03-01: closed
        S1, from 1: passed, 35 against a minimum of 30 (day 28: 35)
        N\u{fffd}1: removed 1
    """)
}

test "no decision excuses a sample that matches no load" with scenarios {
  cubes = "S1,a,1,,,28,25\nS2,a,9,2027-04-01,A,28,30"
  expect_decided("1,2027-03-01,A,8,Slab", cubes, "N1,Slab,2027-03-01,1,accepted,S1;S2,25", 1, """
    1 part: 0 in doubt, 0 undersampled, 0 awaiting results, 1 closed, 0 supported; 1 sample matches no load

    Slab: closed
      load 1 in run 1 of A on 2027-03-01: closed
        S1, from 1: failed, 25 against a minimum of 30 (day 28: 25)
        N1: accepted 1

    Samples of uncertain identity
      S2, labelled ticket 9, date 2027-04-01, mix A: matches no load in the log (day 28: 30)
    """)
}
