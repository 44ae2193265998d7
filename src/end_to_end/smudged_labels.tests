// Samples whose labels are smudged, or disagree with the log.
import server/scenarios
import ../fixtures { Files }
import ../main { expect_report }

const two_grades = "C30/37,3,,28,30,1,33,,\nC40/50,3,,28,30,1,46,,"

test "explains each sample that can't be placed, and each run that's left without one"
    with scenarios {
  loads = """
    11,2027-03-01,A,8,Slab
    12,2027-03-01,A,7.5,Slab
    13,2027-03-01,A,8,Slab
    14,2027-03-01,B,8,Wall
    """
  cubes = """
    S1,a,13,2027-03-01,A,28,45
    S2,a,1?,2027-03-01,,28,35
    S3,a,14,2027-03-09,B,28,45
    """
  expect_report(Files(loads, cubes), 1, """
    2 parts: 2 in doubt, 0 undersampled, 0 awaiting results, 0 supported

    Slab: in doubt
      loads 11, 12 in run 11 to 12 of A on 2027-03-01: in doubt
        S2, perhaps from one of 11, 12: failed for another mix that it could be (day 28: 35)
        no sample counts for this run
      load 13 in run 13 of A on 2027-03-01: in doubt
        S1, from 13: passed, 45 against a minimum of 30 (day 28: 45)
        S2, perhaps from 13: failed for another mix that it could be (day 28: 35)

    Wall: in doubt
      load 14 in run 14 of B on 2027-03-01: in doubt
        S2, perhaps from 14: failed, 35 against a minimum of 40 (day 28: 35)
        S3, perhaps from 14: passed, 45 against a minimum of 40 (day 28: 45)
        no sample counts for this run

    Undersampled pours
      A on 2027-03-01: no sample counts for 1 of 2 runs
        run 11 to 12, 15.5 m3
      B on 2027-03-01: no sample counts for 1 of 1 run
        run 14, 8 m3

    Samples of uncertain identity
      S2, labelled ticket 1?, date 2027-03-01, mix *: fits several runs, so it counts for none, and it failed (day 28: 35)
        could be 11, 12 in run 11 to 12 of A on 2027-03-01
        could be 13 in run 13 of A on 2027-03-01
        could be 14 in run 14 of B on 2027-03-01
      S3, labelled ticket 14, date 2027-03-09, mix B: disagrees with the log, so it counts for no run (day 28: 45)
        could be 14 in run 14 of B on 2027-03-01
    """)
}

test "a smudged late failure, and a pass that the log contradicts, count for no run"
    with scenarios {
  rules = """
    C30/37,2,,28,30,1,33,,
    C40/50,2,,28,30,1,46,,
    """
  loads = """
    311,2026-11-02,C30/37,8,Slab 1
    312,2026-11-02,C30/37,8,Slab 1
    425,2026-11-03,C30/37,8,Slab 2
    """
  cubes = """
    S1,a,31?,2026-11-02,C30/37,56,30
    S2,a,425,2026-11-09,C40/50,28,50
    """
  expect_report(Files(loads, cubes, rules), 1, """
    2 parts: 1 in doubt, 1 undersampled, 0 awaiting results, 0 supported

    Slab 1: in doubt
      loads 311, 312 in run 311 to 312 of C30/37 on 2026-11-02: in doubt
        S1, from one of 311, 312: failed, with cubes under a minimum of 33 (day 56: 30)
        no sample counts for this run

    Slab 2: undersampled
      load 425 in run 425 of C30/37 on 2026-11-03: undersampled
        S2, perhaps from 425: passed, 50 against a minimum of 33 (day 28: 50)
        no sample counts for this run

    Undersampled pours
      C30/37 on 2026-11-02: no sample counts for 1 of 1 run
        run 311 to 312, 16 m3
      C30/37 on 2026-11-03: no sample counts for 1 of 1 run
        run 425, 8 m3

    Samples of uncertain identity
      S1, labelled ticket 31?, date 2026-11-02, mix C30/37: fits several loads of one run, but is too late to count for it, and it failed (day 56: 30)
        could be 311, 312 in run 311 to 312 of C30/37 on 2026-11-02
      S2, labelled ticket 425, date 2026-11-09, mix C40/50: disagrees with the log, so it counts for no run (day 28: 50)
        could be 425 in run 425 of C30/37 on 2026-11-03
    """)
}

test "a sample that matches no load needs attention, even if every part is supported"
    with scenarios {
  expect_report(Files("1,2027-03-01,A,8,Slab", "S1,a,1,,,28,35\nS2,a,9,2027-04-01,A,28,30"), 1, """
    1 part: 0 in doubt, 0 undersampled, 0 awaiting results, 1 supported; 1 sample matches no load

    Slab: supported
      load 1 in run 1 of A on 2027-03-01: supported
        S1, from 1: passed, 35 against a minimum of 30 (day 28: 35)

    Samples of uncertain identity
      S2, labelled ticket 9, date 2027-04-01, mix A: matches no load in the log (day 28: 30)
    """)
}

test "a sample that matches no load is judged by the mix that it names" with scenarios {
  loads = """
    1041,2026-11-02,C30/37,8,Slab 1
    1107,2026-11-09,C40/50,6,Column 1
    """
  cubes = """
    S1,a,1041,2026-11-02,C30/37,28,42
    S2,a,1107,2026-11-09,C40/50,28,55
    S3,a,7041,2026-11-09,C30/37,28,42
    """
  expect_report(Files(loads, cubes, two_grades), 1, """
    2 parts: 0 in doubt, 0 undersampled, 0 awaiting results, 2 supported; 1 sample matches no load

    Column 1: supported
      load 1107 in run 1107 of C40/50 on 2026-11-09: supported
        S2, from 1107: passed, 55 against a minimum of 46 (day 28: 55)

    Slab 1: supported
      load 1041 in run 1041 of C30/37 on 2026-11-02: supported
        S1, from 1041: passed, 42 against a minimum of 33 (day 28: 42)

    Samples of uncertain identity
      S3, labelled ticket 7041, date 2026-11-09, mix C30/37: matches no load in the log (day 28: 42)
    """)
}

test "with an empty log, a failure matches no load" with scenarios {
  expect_report(Files("", "S1,a,9,2027-04-01,A,28,20"), 1, """
    0 parts: 0 in doubt, 0 undersampled, 0 awaiting results, 0 supported; 1 sample matches no load

    Samples of uncertain identity
      S1, labelled ticket 9, date 2027-04-01, mix A: matches no load in the log, and it failed (day 28: 20)
    """)
}

test "a failure whose label shows only a date puts that day's loads in doubt" with scenarios {
  loads = """
    1041,2026-11-02,C30/37,8,Slab 1
    1107,2026-11-09,C40/50,6,Column 1
    """
  cubes = """
    S1,a,1041,2026-11-02,C30/37,28,42
    S2,a,1107,2026-11-09,C40/50,28,55
    S3,a,?,2026-11-02,?,28,12
    """
  expect_report(Files(loads, cubes, two_grades), 1, """
    2 parts: 1 in doubt, 0 undersampled, 0 awaiting results, 1 supported

    Slab 1: in doubt
      load 1041 in run 1041 of C30/37 on 2026-11-02: in doubt
        S1, from 1041: passed, 42 against a minimum of 33 (day 28: 42)
        S3, perhaps from 1041: failed, 12 against a minimum of 33 (day 28: 12)

    Column 1: supported
      load 1107 in run 1107 of C40/50 on 2026-11-09: supported
        S2, from 1107: passed, 55 against a minimum of 46 (day 28: 55)

    Samples of uncertain identity
      S3, labelled ticket ?, date 2026-11-02, mix ?: disagrees with the log, so it counts for no run, and it failed (day 28: 12)
        could be 1041 in run 1041 of C30/37 on 2026-11-02
    """)
}

test "a failure whose label is only right about its mix puts that mix in doubt" with scenarios {
  loads = """
    1041,2026-11-02,C30/37,8,Slab 1
    1107,2026-11-09,C40/50,6,Column 1
    1230,2026-12-21,C30/37,8,Slab 2
    """
  cubes = """
    S1,a,1041,2026-11-02,C30/37,28,42
    S2,a,1107,2026-11-09,C40/50,28,55
    S3,a,1230,2026-12-21,C30/37,28,41
    S4,a,7041,2026-11-03,C30/37,28,30
    """
  expect_report(Files(loads, cubes, two_grades), 1, """
    3 parts: 2 in doubt, 0 undersampled, 0 awaiting results, 1 supported

    Slab 1: in doubt
      load 1041 in run 1041 of C30/37 on 2026-11-02: in doubt
        S1, from 1041: passed, 42 against a minimum of 33 (day 28: 42)
        S4, perhaps from 1041: failed, 30 against a minimum of 33 (day 28: 30)

    Slab 2: in doubt
      load 1230 in run 1230 of C30/37 on 2026-12-21: in doubt
        S3, from 1230: passed, 41 against a minimum of 33 (day 28: 41)
        S4, perhaps from 1230: failed, 30 against a minimum of 33 (day 28: 30)

    Column 1: supported
      load 1107 in run 1107 of C40/50 on 2026-11-09: supported
        S2, from 1107: passed, 55 against a minimum of 46 (day 28: 55)

    Samples of uncertain identity
      S4, labelled ticket 7041, date 2026-11-03, mix C30/37: disagrees with the log, so it counts for no run, and it failed (day 28: 30)
        could be 1041 in run 1041 of C30/37 on 2026-11-02
        could be 1230 in run 1230 of C30/37 on 2026-12-21
    """)
}

test "a failure whose label is right about nothing puts every load in doubt" with scenarios {
  loads = """
    1041,2026-11-02,C30/37,8,Slab 1
    1107,2026-11-09,C40/50,6,Column 1
    """
  cubes = """
    S1,a,1041,2026-11-02,C30/37,28,42
    S2,a,1107,2026-11-09,C40/50,28,55
    S3,a,,2026-11-03,PUMP4,28,40
    """
  expect_report(Files(loads, cubes, two_grades), 1, """
    2 parts: 2 in doubt, 0 undersampled, 0 awaiting results, 0 supported

    Column 1: in doubt
      load 1107 in run 1107 of C40/50 on 2026-11-09: in doubt
        S2, from 1107: passed, 55 against a minimum of 46 (day 28: 55)
        S3, perhaps from 1107: failed, 40 against a minimum of 46 (day 28: 40)

    Slab 1: in doubt
      load 1041 in run 1041 of C30/37 on 2026-11-02: in doubt
        S1, from 1041: passed, 42 against a minimum of 33 (day 28: 42)
        S3, perhaps from 1041: failed for another mix that it could be (day 28: 40)

    Samples of uncertain identity
      S3, labelled ticket *, date 2026-11-03, mix PUMP4: disagrees with the log, so it counts for no run, and it failed (day 28: 40)
        could be 1041 in run 1041 of C30/37 on 2026-11-02
        could be 1107 in run 1107 of C40/50 on 2026-11-09
    """)
}
