// The engineer's decisions: which loads they close, and which files of them are refused.
import server/scenarios { run_command, write_file }
import ../fixtures { Files, decisions_heading }
import ../main { expect_report, on_a_machine, refusal, run_on, write_files }

const tower_rules = """
  C30/37,3,24,28,30,2,33,3,38
  C40/50,2,,28,30,2,46,,
  """

const tower_loads = """
  1041,2026-11-02,C30/37,8,Slab 1
  1042,2026-11-02,C30/37,8,Slab 1
  1043,2026-11-02,C30/37,8,Slab 1
  1044,2026-11-02,C30/37,4.5,Stair 1
  1107,2026-11-09,C40/50,6,Column 1
  1108,2026-11-09,C40/50,6,Column 1;Column 2
  1109,2026-11-09,C40/50,6,Column 3
  """

const tower_cubes = """
  S1,a,1042,2026-11-02,C30/37,28,41.5
  S1,b,1042,2026-11-02,C30/37,28,42.5
  S2,a,110?,2026-11-09,C40/50,28,43
  S2,b,110?,2026-11-09,C40/50,28,44.5
  """

test "a file with no decisions only adds their count to the first line" with scenarios {
  files = Files("1,2027-03-01,A,8,Slab", "S1,a,1,,,28,35", decisions: "")
  expect_report(files, 0, """
    1 part: 0 in doubt, 0 undersampled, 0 awaiting results, 0 closed, 1 supported

    Slab: supported
      load 1 in run 1 of A on 2027-03-01: supported
        S1, from 1: passed, 35 against a minimum of 30 (day 28: 35)
    """)
}

test "a decision closes a load in one part, and leaves it in doubt in another" with scenarios {
  rows = """
    NCR-7,Column 3,2026-11-09,1109,removed,,
    NCR-8,Column 1,2026-11-09,1107;1108,accepted,S2,43
    NCR-3,Stair 1,2026-11-02,1044,accepted,,
    """
  expect_report(Files(tower_loads, tower_cubes, tower_rules, decisions: rows), 1, """
    5 parts: 1 in doubt, 0 undersampled, 0 awaiting results, 3 closed, 1 supported

    Column 2: in doubt
      load 1108 in run 1107 to 1108 of C40/50 on 2026-11-09: in doubt
        S2, perhaps from one of 1107, 1108: failed, 43.75 against a minimum of 46 (day 28: 43, 44.5)
        no sample counts for this run

    Column 1: closed
      loads 1107, 1108 in run 1107 to 1108 of C40/50 on 2026-11-09: closed
        S2, perhaps from one of 1107, 1108: failed, 43.75 against a minimum of 46 (day 28: 43, 44.5)
        no sample counts for this run
        NCR-8: accepted 1107, 1108

    Column 3: closed
      load 1109 in run 1109 of C40/50 on 2026-11-09: closed
        S2, perhaps from 1109: failed, 43.75 against a minimum of 46 (day 28: 43, 44.5)
        no sample counts for this run
        NCR-7: removed 1109

    Stair 1: closed
      load 1044 in run 1044 of C30/37 on 2026-11-02: closed
        no sample counts for this run
        NCR-3: accepted 1044

    Slab 1: supported
      loads 1041, 1042, 1043 in run 1041 to 1043 of C30/37 on 2026-11-02: supported
        S1, from 1042: passed, 42 against a minimum of 33 (day 28: 41.5, 42.5)

    Undersampled pours
      C30/37 on 2026-11-02: no sample counts for 1 of 2 runs
        run 1044, 4.5 m3
      C40/50 on 2026-11-09: no sample counts for 2 of 2 runs
        run 1107 to 1108, 12 m3
        run 1109, 6 m3

    Samples of uncertain identity
      S2, labelled ticket 110?, date 2026-11-09, mix C40/50: fits several runs, so it counts for none, and it failed (day 28: 43, 44.5)
        could be 1107, 1108 in run 1107 to 1108 of C40/50 on 2026-11-09
        could be 1109 in run 1109 of C40/50 on 2026-11-09
    """)
}

test "a site whose parts are all closed or supported exits with 0" with scenarios {
  rules = "C40/50,2,,28,30,1,46,,"
  loads = """
    1107,2026-11-09,C40/50,6,Column 1
    1108,2026-11-09,C40/50,6,Column 2
    1301,2026-12-15,C40/50,6,Column 1
    1302,2026-12-15,C40/50,6,Beam 4
    """
  cubes = """
    S1,a,1107,2026-11-09,C40/50,7,21
    S1,b,1107,2026-11-09,C40/50,28,31
    S2,a,1301,2026-12-15,C40/50,28,58
    """
  rows = """
    NCR-1,column  1,2026-11-09,1107,Removed,,
    NCR-1,Column 2,2026-11-09,1108; 1108,accepted,s1,31
    NCR-2,Beam 4,2026-12-15,1302,accepted,,
    """
  expect_report(Files(loads, cubes, rules, decisions: rows), 0, """
    3 parts: 0 in doubt, 0 undersampled, 0 awaiting results, 2 closed, 1 supported

    Column 1: closed
      load 1107 in run 1107 to 1108 of C40/50 on 2026-11-09: closed
        S1, from 1107: failed, 31 against a minimum of 46 (day 7: 21; day 28: 31)
        NCR-1: removed 1107
      load 1301 in run 1301 to 1302 of C40/50 on 2026-12-15: supported
        S2, from 1301: passed, 58 against a minimum of 46 (day 28: 58)

    Column 2: closed
      load 1108 in run 1107 to 1108 of C40/50 on 2026-11-09: closed
        S1, from 1107: failed, 31 against a minimum of 46 (day 7: 21; day 28: 31)
        NCR-1: accepted 1108

    Beam 4: supported
      load 1302 in run 1301 to 1302 of C40/50 on 2026-12-15: supported
        S2, from 1301: passed, 58 against a minimum of 46 (day 28: 58)
        NCR-2: accepted 1302
    """)
}

test "no decision excuses a sample that matches no load" with scenarios {
  cubes = "S1,a,1,,,28,25\nS2,a,9,2027-04-01,A,28,30"
  rows = "N1,Slab,2027-03-01,1,accepted,S1;S2,25"
  expect_report(Files("1,2027-03-01,A,8,Slab", cubes, decisions: rows), 1, """
    1 part: 0 in doubt, 0 undersampled, 0 awaiting results, 1 closed, 0 supported; 1 sample matches no load

    Slab: closed
      load 1 in run 1 of A on 2027-03-01: closed
        S1, from 1: failed, 25 against a minimum of 30 (day 28: 25)
        N1: accepted 1

    Samples of uncertain identity
      S2, labelled ticket 9, date 2027-04-01, mix A: matches no load in the log (day 28: 30)
    """)
}

test "a removed load is closed even if it was supported, and comes after the run's others"
    with scenarios {
  loads = "1,2027-03-01,A,8,Slab\n2,2027-03-01,A,8,Slab"
  files = Files(loads, "S1,a,1,,,28,35", decisions: "N\u{1b}1,Slab,2027-03-01,1,removed,,")
  expect_report(files, 0, """
    1 part: 0 in doubt, 0 undersampled, 0 awaiting results, 1 closed, 0 supported

    Slab: closed
      load 2 in run 1 to 2 of A on 2027-03-01: supported
        S1, from 1: passed, 35 against a minimum of 30 (day 28: 35)
      load 1 in run 1 to 2 of A on 2027-03-01: closed
        S1, from 1: passed, 35 against a minimum of 30 (day 28: 35)
        N\u{fffd}1: removed 1
    """)
}

test "closed loads follow their run's others, each with the rows that name them" with scenarios {
  rules = "C30/37,4,,28,30,1,33,,"
  loads = """
    11,2026-11-02,C30/37,8,Slab 1
    12,2026-11-02,C30/37,8,Slab 1
    13,2026-11-02,C30/37,8,Slab 1
    14,2026-11-02,C30/37,8,Slab 1
    15,2026-11-02,C30/37,8,Slab 1
    11,2026-11-20,C30/37,8,Slab 1
    """
  cubes = "S1,a,12,2026-11-02,C30/37,28,30"
  rows = """
    NCR-2,Slab 1,2026-11-02,15;13;11,accepted,S1,30
    NCR-1,Slab 1,2026-11-02,12,removed,,
    NCR-3,Slab 1,2026-11-02,13;14,accepted,S1,32
    """
  expect_report(Files(loads, cubes, rules, decisions: rows), 1, """
    1 part: 1 in doubt, 0 undersampled, 0 awaiting results, 0 closed, 0 supported

    Slab 1: in doubt
      load 14 in run 11 to 14 of C30/37 on 2026-11-02: in doubt
        S1, from 12: failed, 30 against a minimum of 33 (day 28: 30)
        NCR-3: accepted 14, but doesn't cover S1
      loads 11, 12, 13 in run 11 to 14 of C30/37 on 2026-11-02: closed
        S1, from 12: failed, 30 against a minimum of 33 (day 28: 30)
        NCR-2: accepted 11, 13
        NCR-1: removed 12
        NCR-3: accepted 13, but doesn't cover S1
      load 15 in run 15 of C30/37 on 2026-11-02: closed
        no sample counts for this run
        NCR-2: accepted 15
      load 11 in run 11 of C30/37 on 2026-11-20: undersampled
        no sample counts for this run

    Undersampled pours
      C30/37 on 2026-11-02: no sample counts for 1 of 2 runs
        run 15, 8 m3
      C30/37 on 2026-11-20: no sample counts for 1 of 1 run
        run 11, 8 m3
    """)
}

test "an acceptance has to name every failure, and allow for each final or late cube"
    with scenarios {
  rules = "C30/37,1,,28,30,2,33,,"
  loads = """
    201,2026-11-02,C30/37,8,Wall 1
    302,2026-11-03,C30/37,8,Wall 2
    403,2026-11-04,C30/37,8,Wall 3
    504,2026-11-05,C30/37,8,Wall 4
    """
  cubes = """
    S1,a,201,2026-11-02,C30/37,28,31
    S1,b,201,2026-11-02,C30/37,28,32
    S2,a,302,2026-11-03,C30/37,28,31
    S2,b,302,2026-11-03,C30/37,28,30.99
    S3,a,403,2026-11-04,C30/37,28,31
    S3,b,403,2026-11-04,C30/37,28,32
    S3,c,403,2026-11-04,C30/37,56,29
    S4,a,504,2026-11-05,C30/37,28,31
    S4,b,504,2026-11-05,C30/37,28,
    S5,a,,2026-11-02,C30/37,28,32
    S5,b,,2026-11-02,C30/37,28,32
    """
  rows = """
    NCR-1,Wall 1,2026-11-02,201,accepted,S1,31
    NCR-2,Wall 2,2026-11-03,302,accepted,S2,31
    NCR-3,Wall 3,2026-11-04,403,accepted,S3,31
    NCR-4,Wall 4,2026-11-05,504,accepted,S4,31
    """
  expect_report(Files(loads, cubes, rules, decisions: rows), 1, """
    4 parts: 3 in doubt, 0 undersampled, 0 awaiting results, 1 closed, 0 supported

    Wall 1: in doubt
      load 201 in run 201 of C30/37 on 2026-11-02: in doubt
        S1, from 201: failed, 31.5 against a minimum of 33 (day 28: 31, 32)
        S5, from 201: failed, 32 against a minimum of 33 (day 28: 32, 32)
        NCR-1: accepted 201, but doesn't cover S5

    Wall 2: in doubt
      load 302 in run 302 of C30/37 on 2026-11-03: in doubt
        S2, from 302: failed, 30.99 against a minimum of 33 (day 28: 31, 30.99)
        NCR-2: accepted 302, but doesn't cover S2

    Wall 3: in doubt
      load 403 in run 403 of C30/37 on 2026-11-04: in doubt
        S3, from 403: failed, 31.5 against a minimum of 33 (day 28: 31, 32; day 56: 29)
        NCR-3: accepted 403, but doesn't cover S3

    Wall 4: closed
      load 504 in run 504 of C30/37 on 2026-11-05: closed
        S4, from 504: failed, with cubes under a minimum of 33 (day 28: 31, due)
        NCR-4: accepted 504
    """)
}

test "an acceptance has to name a sample that's awaited, or under the required mean"
    with scenarios {
  rules = "C30/37,1,,28,30,2,33,3,38"
  loads = """
    21,2026-11-02,C30/37,8,Pad 1
    32,2026-11-03,C30/37,8,Pad 2
    43,2026-11-04,C30/37,8,Pad 3
    """
  cubes = """
    S1,a,21,2026-11-02,C30/37,28,36
    S1,b,21,2026-11-02,C30/37,28,37
    S2,a,32,2026-11-03,C30/37,28,44
    S3,a,43,2026-11-04,C30/37,7,30
    S3,b,43,2026-11-04,C30/37,28,
    S3,c,43,2026-11-04,C30/37,28,
    """
  rows = """
    NCR-1,Pad 1,2026-11-02,21,accepted,S1,36
    NCR-2,Pad 2,2026-11-03,32,accepted,S2,44
    NCR-3,Pad 3,2026-11-04,43,accepted,,
    """
  expect_report(Files(loads, cubes, rules, decisions: rows), 1, """
    3 parts: 0 in doubt, 0 undersampled, 1 awaiting results, 2 closed, 0 supported

    Pad 3: awaiting results
      load 43 in run 43 of C30/37 on 2026-11-04: awaiting results
        S3, from 43: awaiting its 28-day result (day 7: 30; day 28: due, due)
        NCR-3: accepted 43, but doesn't cover S3

    Pad 1: closed
      load 21 in run 21 of C30/37 on 2026-11-02: closed
        S1, from 21: passed, 36.5 against a minimum of 33 (day 28: 36, 37)
        the mix has 1 of the 3 results that must average 38
        NCR-1: accepted 21

    Pad 2: closed
      load 32 in run 32 of C30/37 on 2026-11-03: closed
        S2, from 32: awaiting its 28-day result (day 28: 44)
        NCR-2: accepted 32
    """)
}

test "an acceptance has to cover the unsound samples along a stretch of weak groups"
    with scenarios {
  rules = "C30/37,1,,28,30,1,33,2,38"
  loads = """
    101,2026-11-01,C30/37,8,Bay 1
    201,2026-11-02,C30/37,8,Bay 2
    301,2026-11-03,C30/37,8,Bay 3
    401,2026-11-04,C30/37,8,Bay 4
    501,2026-11-05,C30/37,8,Bay 5
    601,2026-11-06,C30/37,8,Bay 6
    701,2026-11-07,C30/37,8,Bay 7
    801,2026-11-08,C30/37,8,Bay 8
    """
  cubes = """
    S1,a,101,2026-11-01,C30/37,28,38
    S2,a,201,2026-11-02,C30/37,28,36
    S4,a,401,2026-11-04,C30/37,28,37
    S5,a,501,2026-11-05,C30/37,28,45
    S6,a,601,2026-11-06,C30/37,28,45
    S7,a,701,2026-11-07,C30/37,28,35
    S8,a,801,2026-11-08,C30/37,28,39
    """
  rows = """
    NCR-1,Bay 1,2026-11-01,101,accepted,S1;S2,36
    NCR-2,Bay 2,2026-11-02,201,accepted,S2,36
    NCR-3,Bay 2,2026-11-02,201,accepted,S4,36
    NCR-4,Bay 3,2026-11-03,301,accepted,,
    NCR-3,Bay 4,2026-11-04,401,accepted,S4,36
    NCR-5,Bay 4,2026-11-04,401,accepted,S4;S2,36
    NCR-6,Bay 8,2026-11-08,801,accepted,S7,35
    """
  expect_report(Files(loads, cubes, rules, decisions: rows), 1, """
    8 parts: 4 in doubt, 0 undersampled, 0 awaiting results, 2 closed, 2 supported

    Bay 1: in doubt
      load 101 in run 101 of C30/37 on 2026-11-01: in doubt
        S1, from 101: passed, 38 against a minimum of 33 (day 28: 38)
        results S1, S2, taken as consecutive: failed, averaging 37 against a minimum of 38
        NCR-1: accepted 101, but doesn't cover S4

    Bay 2: in doubt
      load 201 in run 201 of C30/37 on 2026-11-02: in doubt
        S2, from 201: passed, 36 against a minimum of 33 (day 28: 36)
        results S1, S2, taken as consecutive: failed, averaging 37 against a minimum of 38
        NCR-2: accepted 201, but doesn't cover S4
        NCR-3: accepted 201, but doesn't cover S2

    Bay 3: in doubt
      load 301 in run 301 of C30/37 on 2026-11-03: in doubt
        no sample counts for this run
        results S2, S4, taken as consecutive: failed, averaging 36.5 against a minimum of 38
        NCR-4: accepted 301, but doesn't cover S2, S4

    Bay 7: in doubt
      load 701 in run 701 of C30/37 on 2026-11-07: in doubt
        S7, from 701: passed, 35 against a minimum of 33 (day 28: 35)
        results S7, S8, taken as consecutive: failed, averaging 37 against a minimum of 38

    Bay 4: closed
      load 401 in run 401 of C30/37 on 2026-11-04: closed
        S4, from 401: passed, 37 against a minimum of 33 (day 28: 37)
        results S2, S4, taken as consecutive: failed, averaging 36.5 against a minimum of 38
        NCR-3: accepted 401, but doesn't cover S2
        NCR-5: accepted 401

    Bay 8: closed
      load 801 in run 801 of C30/37 on 2026-11-08: closed
        S8, from 801: passed, 39 against a minimum of 33 (day 28: 39)
        results S7, S8, taken as consecutive: failed, averaging 37 against a minimum of 38
        NCR-6: accepted 801

    Bay 5: supported
      load 501 in run 501 of C30/37 on 2026-11-05: supported
        S5, from 501: passed, 45 against a minimum of 33 (day 28: 45)

    Bay 6: supported
      load 601 in run 601 of C30/37 on 2026-11-06: supported
        S6, from 601: passed, 45 against a minimum of 33 (day 28: 45)

    Undersampled pours
      C30/37 on 2026-11-03: no sample counts for 1 of 1 run
        run 301, 8 m3
    """)
}

test "a bad decision is refused by its line, and nothing is reported" with scenarios {
  (rows, mistake) = each(
    (
      "NCR-7,Column 3,2026-11-09,1109,removed,,\nNCR-8,Column 2,2026-11-09,1107;1108,accepted,S2,43",
      "3: ticket 1107 isn't logged in Column 2 on 2026-11-09",
    ),
    (
      "NCR-8,Column 1,2026-11-09,1107;1108,accepted,S2,",
      "2: give both samples and lowest, or neither",
    ),
  )
  on_a_machine(() => {
    expect run_on(Files(tower_loads, tower_cubes, tower_rules, decisions: rows))
      == refusal("decisions.csv:{mistake}")
    expect run_command("rules.csv loads.csv week1.csv --decisions absent")
      == refusal("absent: no such file or folder")
  })
}

test "a second file of decisions is refused, so that the first isn't dropped" with scenarios {
  on_a_machine(() => {
    write_file("more.csv", decisions_heading)
    expect run_command("{write_files(Files(decisions: ""))} --decisions more.csv")
      == refusal("--decisions was given twice (see --help)")
  })
}
