// Consecutive results: which samples stand in a group, and when a mix has enough of them.
import server/scenarios
import ../fixtures { Files }
import ../main { expect_report }

const groups_of_three = "C30/37,1,,28,30,2,31,3,35"

test "names the results behind a weak group, or says that there are too few" with scenarios {
  loads = "1,2027-03-01,G,8,Slab\n2,2027-03-02,G,8,Slab\n3,2027-03-03,G,8,Slab"
  two_results = "S1,a,1,,,28,36\nS2,a,2,,,28,32\n"
  expect_report(Files(loads, two_results + "S3,a,3,,,28,"), 1, """
    1 part: 0 in doubt, 0 undersampled, 1 awaiting results, 0 supported

    Slab: awaiting results
      load 1 in run 1 of G on 2027-03-01: supported
        S1, from 1: passed, 36 against a minimum of 30 (day 28: 36)
      load 2 in run 2 of G on 2027-03-02: awaiting results
        S2, from 2: passed, 32 against a minimum of 30 (day 28: 32)
        the mix has 2 of the 3 results that must average 35
      load 3 in run 3 of G on 2027-03-03: awaiting results
        S3, from 3: awaiting its 28-day result (day 28: due)
    """)
  expect_report(Files(loads, two_results + "S3,a,3,,,28,36"), 1, """
    1 part: 1 in doubt, 0 undersampled, 0 awaiting results, 0 supported

    Slab: in doubt
      load 1 in run 1 of G on 2027-03-01: in doubt
        S1, from 1: passed, 36 against a minimum of 30 (day 28: 36)
        results S1, S2, S3, taken as consecutive: failed, averaging 34.66 against a minimum of 35
      load 2 in run 2 of G on 2027-03-02: in doubt
        S2, from 2: passed, 32 against a minimum of 30 (day 28: 32)
        results S1, S2, S3, taken as consecutive: failed, averaging 34.66 against a minimum of 35
      load 3 in run 3 of G on 2027-03-03: in doubt
        S3, from 3: passed, 36 against a minimum of 30 (day 28: 36)
        results S1, S2, S3, taken as consecutive: failed, averaging 34.66 against a minimum of 35
    """)
}

test "a sample with one cube over twice another stands in a group by its weakest" with scenarios {
  rules = "C30/37,1,,28,30,2,33,3,38"
  loads = """
    101,2026-11-02,C30/37,8,Bay 1
    102,2026-11-02,C30/37,8,Bay 2
    103,2026-11-02,C30/37,8,Bay 3
    """
  cubes = """
    S1,a,101,2026-11-02,C30/37,28,36
    S1,b,101,2026-11-02,C30/37,28,36
    S2,a,102,2026-11-02,C30/37,28,35
    S2,b,102,2026-11-02,C30/37,28,355
    S3,a,103,2026-11-02,C30/37,28,37
    S3,b,103,2026-11-02,C30/37,28,37
    S3,c,103,2026-11-02,C30/37,7,17
    """
  expect_report(Files(loads, cubes, rules), 1, """
    3 parts: 3 in doubt, 0 undersampled, 0 awaiting results, 0 supported

    Bay 1: in doubt
      load 101 in run 101 of C30/37 on 2026-11-02: in doubt
        S1, from 101: passed, 36 against a minimum of 33 (day 28: 36, 36)
        results S1, S2, S3, taken as consecutive: failed, averaging 36 against a minimum of 38

    Bay 2: in doubt
      load 102 in run 102 of C30/37 on 2026-11-02: in doubt
        S2, from 102: passed, 35 against a minimum of 33, by its weakest cube (day 28: 35, 355)
        results S1, S2, S3, taken as consecutive: failed, averaging 36 against a minimum of 38

    Bay 3: in doubt
      load 103 in run 103 of C30/37 on 2026-11-02: in doubt
        S3, from 103: passed, 37 against a minimum of 33 (day 28: 37, 37; day 7: 17)
        results S1, S2, S3, taken as consecutive: failed, averaging 36 against a minimum of 38
    """)
}

test "a failed sample that lost a cube still stands in a group" with scenarios {
  loads = """
    101,2026-11-02,C30/37,8,Bay 1
    102,2026-11-03,C30/37,8,Bay 2
    103,2026-11-04,C30/37,8,Bay 3
    """
  cubes = """
    S1,a,101,2026-11-02,C30/37,28,36
    S1,b,101,2026-11-02,C30/37,28,36
    S2,a,102,2026-11-03,C30/37,28,10
    S3,a,103,2026-11-04,C30/37,28,36
    S3,b,103,2026-11-04,C30/37,28,36
    """
  expect_report(Files(loads, cubes, groups_of_three), 1, """
    3 parts: 3 in doubt, 0 undersampled, 0 awaiting results, 0 supported

    Bay 1: in doubt
      load 101 in run 101 of C30/37 on 2026-11-02: in doubt
        S1, from 101: passed, 36 against a minimum of 31 (day 28: 36, 36)
        results S1, S2, S3, taken as consecutive: failed, averaging 27.33 against a minimum of 35

    Bay 2: in doubt
      load 102 in run 102 of C30/37 on 2026-11-03: in doubt
        S2, from 102: failed, with cubes under a minimum of 31 (day 28: 10)
        results S1, S2, S3, taken as consecutive: failed, averaging 27.33 against a minimum of 35

    Bay 3: in doubt
      load 103 in run 103 of C30/37 on 2026-11-04: in doubt
        S3, from 103: passed, 36 against a minimum of 31 (day 28: 36, 36)
        results S1, S2, S3, taken as consecutive: failed, averaging 27.33 against a minimum of 35
    """)
}

test "a failed sample with a cube missing stands in a group by the cubes that it has"
    with scenarios {
  rules = "C30/37,1,,28,30,3,33,3,38"
  loads = """
    101,2026-11-02,C30/37,8,Bay 1
    102,2026-11-02,C30/37,8,Bay 2
    103,2026-11-02,C30/37,8,Bay 3
    """
  cubes = """
    S1,a,101,2026-11-02,C30/37,28,50
    S1,b,101,2026-11-02,C30/37,28,50
    S1,c,101,2026-11-02,C30/37,28,50
    S2,a,102,2026-11-02,C30/37,28,10
    S2,b,102,2026-11-02,C30/37,28,15
    S3,a,103,2026-11-02,C30/37,28,49
    S3,b,103,2026-11-02,C30/37,28,50
    S3,c,103,2026-11-02,C30/37,28,51
    """
  expect_report(Files(loads, cubes, rules), 1, """
    3 parts: 3 in doubt, 0 undersampled, 0 awaiting results, 0 supported

    Bay 1: in doubt
      load 101 in run 101 of C30/37 on 2026-11-02: in doubt
        S1, from 101: passed, 50 against a minimum of 33 (day 28: 50, 50, 50)
        results S1, S2, S3, taken as consecutive: failed, averaging 37.5 against a minimum of 38

    Bay 2: in doubt
      load 102 in run 102 of C30/37 on 2026-11-02: in doubt
        S2, from 102: failed, with cubes under a minimum of 33 (day 28: 10, 15)
        results S1, S2, S3, taken as consecutive: failed, averaging 37.5 against a minimum of 38

    Bay 3: in doubt
      load 103 in run 103 of C30/37 on 2026-11-02: in doubt
        S3, from 103: passed, 50 against a minimum of 33 (day 28: 49, 50, 51)
        results S1, S2, S3, taken as consecutive: failed, averaging 37.5 against a minimum of 38
    """)
}

test "a failed sample with no result doesn't give a mix enough results" with scenarios {
  loads = """
    101,2026-11-02,C30/37,8,Bay 1
    102,2026-11-03,C30/37,8,Bay 2
    103,2026-11-04,C30/37,8,Bay 3
    """
  cubes = """
    S1,a,101,2026-11-02,C30/37,28,33
    S1,b,101,2026-11-02,C30/37,28,33
    S2,a,102,2026-11-03,C30/37,28,30
    S2,b,102,2026-11-03,C30/37,28,
    S3,a,103,2026-11-04,C30/37,28,45
    S3,b,103,2026-11-04,C30/37,28,45
    """
  expect_report(Files(loads, cubes, groups_of_three), 1, """
    3 parts: 1 in doubt, 0 undersampled, 1 awaiting results, 1 supported

    Bay 2: in doubt
      load 102 in run 102 of C30/37 on 2026-11-03: in doubt
        S2, from 102: failed, with cubes under a minimum of 31 (day 28: 30, due)

    Bay 1: awaiting results
      load 101 in run 101 of C30/37 on 2026-11-02: awaiting results
        S1, from 101: passed, 33 against a minimum of 31 (day 28: 33, 33)
        the mix has 2 of the 3 results that must average 35

    Bay 3: supported
      load 103 in run 103 of C30/37 on 2026-11-04: supported
        S3, from 103: passed, 45 against a minimum of 31 (day 28: 45, 45)
    """)
}

test "a late failure stands in a group by its lowest cube, and an awaited sample doesn't"
    with scenarios {
  loads = """
    101,2026-11-02,C30/37,8,Bay 1
    102,2026-11-03,C30/37,8,Bay 2
    103,2026-11-04,C30/37,8,Bay 3
    104,2026-11-05,C30/37,8,Bay 4
    """
  cubes = """
    S1,a,101,2026-11-02,C30/37,28,38
    S1,b,101,2026-11-02,C30/37,28,38
    S2,a,102,2026-11-03,C30/37,28,45
    S2,b,102,2026-11-03,C30/37,28,
    S3,a,103,2026-11-04,C30/37,28,38
    S3,b,103,2026-11-04,C30/37,28,38
    S4,a,104,2026-11-05,C30/37,56,28
    S4,b,104,2026-11-05,C30/37,56,32
    """
  expect_report(Files(loads, cubes, groups_of_three), 1, """
    4 parts: 4 in doubt, 0 undersampled, 0 awaiting results, 0 supported

    Bay 1: in doubt
      load 101 in run 101 of C30/37 on 2026-11-02: in doubt
        S1, from 101: passed, 38 against a minimum of 31 (day 28: 38, 38)
        results S1, S3, S4, taken as consecutive: failed, averaging 34.66 against a minimum of 35

    Bay 2: in doubt
      load 102 in run 102 of C30/37 on 2026-11-03: in doubt
        S2, from 102: awaiting its 28-day result (day 28: 45, due)
        results S1, S3, S4, taken as consecutive: failed, averaging 34.66 against a minimum of 35

    Bay 3: in doubt
      load 103 in run 103 of C30/37 on 2026-11-04: in doubt
        S3, from 103: passed, 38 against a minimum of 31 (day 28: 38, 38)
        results S1, S3, S4, taken as consecutive: failed, averaging 34.66 against a minimum of 35

    Bay 4: in doubt
      load 104 in run 104 of C30/37 on 2026-11-05: in doubt
        S4, from 104: failed, with cubes under a minimum of 31 (day 56: 28, 32)
        no sample counts for this run
        results S1, S3, S4, taken as consecutive: failed, averaging 34.66 against a minimum of 35

    Undersampled pours
      C30/37 on 2026-11-05: no sample counts for 1 of 1 run
        run 104, 8 m3
    """)
}

test "a late sample that didn't fail still stands in a group" with scenarios {
  rules = "C30/37,1,,28,30,1,33,3,38"
  loads = """
    101,2026-11-02,C30/37,8,Bay 1
    102,2026-11-02,C30/37,8,Bay 2
    103,2026-11-02,C30/37,8,Bay 3
    104,2026-11-02,C30/37,8,Bay 4
    """
  cubes = """
    S1,a,101,2026-11-02,C30/37,28,34
    S2,a,102,2026-11-02,C30/37,28,34
    S3,a,103,2026-11-02,C30/37,35,35
    S4,a,104,2026-11-02,C30/37,28,50
    """
  expect_report(Files(loads, cubes, rules), 1, """
    4 parts: 3 in doubt, 0 undersampled, 0 awaiting results, 1 supported

    Bay 1: in doubt
      load 101 in run 101 of C30/37 on 2026-11-02: in doubt
        S1, from 101: passed, 34 against a minimum of 33 (day 28: 34)
        results S1, S2, S3, taken as consecutive: failed, averaging 34.33 against a minimum of 38

    Bay 2: in doubt
      load 102 in run 102 of C30/37 on 2026-11-02: in doubt
        S2, from 102: passed, 34 against a minimum of 33 (day 28: 34)
        results S1, S2, S3, taken as consecutive: failed, averaging 34.33 against a minimum of 38

    Bay 3: in doubt
      load 103 in run 103 of C30/37 on 2026-11-02: in doubt
        S3, from 103: has no 28-day result, and later cubes don't count (day 35: 35)
        no sample counts for this run
        results S1, S2, S3, taken as consecutive: failed, averaging 34.33 against a minimum of 38

    Bay 4: supported
      load 104 in run 104 of C30/37 on 2026-11-02: supported
        S4, from 104: passed, 50 against a minimum of 33 (day 28: 50)

    Undersampled pours
      C30/37 on 2026-11-02: no sample counts for 1 of 4 runs
        run 103, 8 m3
    """)
}

test "a late sample stands in a group by its lowest cube, and an acceptance has to cover it"
    with scenarios {
  rules = "C30/37,1,,28,30,1,33,3,38"
  loads = """
    101,2026-11-02,C30/37,8,Bay 1
    102,2026-11-02,C30/37,8,Bay 2
    103,2026-11-02,C30/37,8,Bay 3
    104,2026-11-02,C30/37,8,Bay 4
    """
  cubes = """
    S1,a,101,2026-11-02,C30/37,28,34
    S2,a,102,2026-11-02,C30/37,28,34
    S3,a,103,2026-11-02,C30/37,35,48
    S3,b,103,2026-11-02,C30/37,35,45
    S4,a,104,2026-11-02,C30/37,28,50
    """
  rows = """
    NCR-1,Bay 2,2026-11-02,102,accepted,S1;S2,34
    NCR-2,Bay 3,2026-11-02,103,accepted,S1;S2;S3,34
    """
  expect_report(Files(loads, cubes, rules, decisions: rows), 1, """
    4 parts: 2 in doubt, 0 undersampled, 0 awaiting results, 1 closed, 1 supported

    Bay 1: in doubt
      load 101 in run 101 of C30/37 on 2026-11-02: in doubt
        S1, from 101: passed, 34 against a minimum of 33 (day 28: 34)
        results S1, S2, S3, taken as consecutive: failed, averaging 37.66 against a minimum of 38

    Bay 2: in doubt
      load 102 in run 102 of C30/37 on 2026-11-02: in doubt
        S2, from 102: passed, 34 against a minimum of 33 (day 28: 34)
        results S1, S2, S3, taken as consecutive: failed, averaging 37.66 against a minimum of 38
        NCR-1: accepted 102, but doesn't cover S3

    Bay 3: closed
      load 103 in run 103 of C30/37 on 2026-11-02: closed
        S3, from 103: has no 28-day result, and later cubes don't count (day 35: 48, 45)
        no sample counts for this run
        results S1, S2, S3, taken as consecutive: failed, averaging 37.66 against a minimum of 38
        NCR-2: accepted 103

    Bay 4: supported
      load 104 in run 104 of C30/37 on 2026-11-02: supported
        S4, from 104: passed, 50 against a minimum of 33 (day 28: 50)

    Undersampled pours
      C30/37 on 2026-11-02: no sample counts for 1 of 4 runs
        run 103, 8 m3
    """)
}

test "a spare result doesn't break up a weak group" with scenarios {
  rules = "C30/37,1,,28,30,1,33,3,38"
  loads = """
    101,2026-11-02,C30/37,8,Bay 1
    102,2026-11-02,C30/37,8,Bay 2
    103,2026-11-02,C30/37,8,Bay 3
    """
  cubes = """
    S1,a,101,2026-11-02,C30/37,28,34
    S2,a,102,2026-11-02,C30/37,28,43
    S3,a,103,2026-11-02,C30/37,28,34
    S4,a,102,2026-11-02,C30/37,28,43
    """
  expect_report(Files(loads, cubes, rules), 1, """
    3 parts: 3 in doubt, 0 undersampled, 0 awaiting results, 0 supported

    Bay 1: in doubt
      load 101 in run 101 of C30/37 on 2026-11-02: in doubt
        S1, from 101: passed, 34 against a minimum of 33 (day 28: 34)
        results S1, S2, S3, taken as consecutive: failed, averaging 37 against a minimum of 38

    Bay 2: in doubt
      load 102 in run 102 of C30/37 on 2026-11-02: in doubt
        S2, from 102: passed, 43 against a minimum of 33 (day 28: 43)
        S4, from 102: passed, 43 against a minimum of 33 (day 28: 43)
        results S1, S2, S3, taken as consecutive: failed, averaging 37 against a minimum of 38

    Bay 3: in doubt
      load 103 in run 103 of C30/37 on 2026-11-02: in doubt
        S3, from 103: passed, 34 against a minimum of 33 (day 28: 34)
        results S1, S2, S3, taken as consecutive: failed, averaging 37 against a minimum of 38
    """)
}

test "a spare result doesn't give a mix enough results" with scenarios {
  rules = "C30/37,2,,28,30,1,33,3,38"
  loads = """
    101,2026-11-02,C30/37,8,Bay 1
    102,2026-11-02,C30/37,8,Bay 1
    211,2026-11-02,C30/37,8,Bay 2
    212,2026-11-02,C30/37,8,Bay 2
    """
  cubes = """
    S1,a,101,2026-11-02,C30/37,28,34
    S2,a,21?,2026-11-02,C30/37,28,47
    S3,a,211,2026-11-02,C30/37,28,43
    """
  expect_report(Files(loads, cubes, rules), 1, """
    2 parts: 0 in doubt, 0 undersampled, 1 awaiting results, 1 supported

    Bay 1: awaiting results
      loads 101, 102 in run 101 to 102 of C30/37 on 2026-11-02: awaiting results
        S1, from 101: passed, 34 against a minimum of 33 (day 28: 34)
        the mix has 2 of the 3 results that must average 38

    Bay 2: supported
      loads 211, 212 in run 211 to 212 of C30/37 on 2026-11-02: supported
        S2, from one of 211, 212: passed, 47 against a minimum of 33 (day 28: 47)
        S3, from 211: passed, 43 against a minimum of 33 (day 28: 43)

    Samples of uncertain identity
      S2, labelled ticket 21?, date 2026-11-02, mix C30/37: fits several loads of one run, so it counts for that run (day 28: 47)
        could be 211, 212 in run 211 to 212 of C30/37 on 2026-11-02
    """)
}

test "groups are tried without a result that's above its truck's failure with no result"
    with scenarios {
  rules = "C30/37,1,,28,30,2,33,3,38"
  loads = """
    101,2026-11-02,C30/37,8,Bay 1
    102,2026-11-02,C30/37,8,Bay 2
    103,2026-11-02,C30/37,8,Bay 3
    """
  cubes = """
    S1,a,101,2026-11-02,C30/37,28,40
    S1,b,101,2026-11-02,C30/37,28,40
    S2,a,102,2026-11-02,C30/37,28,30
    S3,a,102,2026-11-02,C30/37,28,60
    S3,b,102,2026-11-02,C30/37,28,60
    S4,a,103,2026-11-02,C30/37,28,40
    S4,b,103,2026-11-02,C30/37,28,40
    """
  expect_report(Files(loads, cubes, rules), 1, """
    3 parts: 3 in doubt, 0 undersampled, 0 awaiting results, 0 supported

    Bay 1: in doubt
      load 101 in run 101 of C30/37 on 2026-11-02: in doubt
        S1, from 101: passed, 40 against a minimum of 33 (day 28: 40, 40)
        results S1, S2, S4, taken as consecutive: failed, averaging 36.66 against a minimum of 38

    Bay 2: in doubt
      load 102 in run 102 of C30/37 on 2026-11-02: in doubt
        S2, from 102: failed, with cubes under a minimum of 33 (day 28: 30)
        S3, from 102: passed, 60 against a minimum of 33 (day 28: 60, 60)
        results S1, S2, S4, taken as consecutive: failed, averaging 36.66 against a minimum of 38

    Bay 3: in doubt
      load 103 in run 103 of C30/37 on 2026-11-02: in doubt
        S4, from 103: passed, 40 against a minimum of 33 (day 28: 40, 40)
        results S1, S2, S4, taken as consecutive: failed, averaging 36.66 against a minimum of 38
    """)
}

// README.md gives this as a limit: had S2 been crushed on time, all three would be in doubt.
test "groups keep a result that's above its truck's late sample, if that didn't fail"
    with scenarios {
  rules = "C30/37,1,,28,30,1,33,3,38"
  loads = """
    101,2026-11-02,C30/37,8,Bay 1
    102,2026-11-02,C30/37,8,Bay 2
    103,2026-11-02,C30/37,8,Bay 3
    """
  cubes = """
    S1,a,101,2026-11-02,C30/37,28,34
    S2,a,102,2026-11-02,C30/37,35,43
    S3,a,102,2026-11-02,C30/37,28,50
    S4,a,103,2026-11-02,C30/37,28,34
    """
  expect_report(Files(loads, cubes, rules), 0, """
    3 parts: 0 in doubt, 0 undersampled, 0 awaiting results, 3 supported

    Bay 1: supported
      load 101 in run 101 of C30/37 on 2026-11-02: supported
        S1, from 101: passed, 34 against a minimum of 33 (day 28: 34)

    Bay 2: supported
      load 102 in run 102 of C30/37 on 2026-11-02: supported
        S2, from 102: has no 28-day result, and later cubes don't count (day 35: 43)
        S3, from 102: passed, 50 against a minimum of 33 (day 28: 50)

    Bay 3: supported
      load 103 in run 103 of C30/37 on 2026-11-02: supported
        S4, from 103: passed, 34 against a minimum of 33 (day 28: 34)
    """)
}
