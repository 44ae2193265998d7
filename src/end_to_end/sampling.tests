// What a sample's cubes show, and whether it counts for its run.
import server/scenarios
import ../fixtures { Files }
import ../main { expect_report }

test "a sample with one cube over twice another is judged by its weakest" with scenarios {
  rules = "C30/37,1,,28,30,2,33,,"
  loads = """
    101,2026-11-02,C30/37,8,Bay 1
    102,2026-11-02,C30/37,8,Bay 2
    103,2026-11-02,C30/37,8,Bay 3
    104,2026-11-02,C30/37,8,Bay 4
    """
  cubes = """
    S1,a,101,2026-11-02,C30/37,28,20
    S1,b,101,2026-11-02,C30/37,28,215
    S2,a,102,2026-11-02,C30/37,28,22
    S2,b,102,2026-11-02,C30/37,28,44
    S3,a,103,2026-11-02,C30/37,28,44.01
    S3,b,103,2026-11-02,C30/37,28,22
    S4,a,104,2026-11-02,C30/37,28,15
    S4,b,104,2026-11-02,C30/37,28,52
    S4,c,104,2026-11-02,C30/37,28,
    """
  expect_report(Files(loads, cubes, rules), 1, """
    4 parts: 3 in doubt, 0 undersampled, 0 awaiting results, 1 supported

    Bay 1: in doubt
      load 101 in run 101 of C30/37 on 2026-11-02: in doubt
        S1, from 101: failed, 20 against a minimum of 33, by its weakest cube (day 28: 20, 215)

    Bay 3: in doubt
      load 103 in run 103 of C30/37 on 2026-11-02: in doubt
        S3, from 103: failed, 22 against a minimum of 33, by its weakest cube (day 28: 44.01, 22)

    Bay 4: in doubt
      load 104 in run 104 of C30/37 on 2026-11-02: in doubt
        S4, from 104: failed, with cubes under a minimum of 33 (day 28: 15, 52, due)

    Bay 2: supported
      load 102 in run 102 of C30/37 on 2026-11-02: supported
        S2, from 102: passed, 33 against a minimum of 33 (day 28: 22, 44)
    """)
}

test "a sample that was only crushed late counts for no run, even if it failed" with scenarios {
  loads = "11,2027-03-01,A,8,Slab\n12,2027-03-01,A,8,Slab"
  expect_report(Files(loads, "S1,a,1?,,,56,20"), 1, """
    1 part: 1 in doubt, 0 undersampled, 0 awaiting results, 0 supported

    Slab: in doubt
      loads 11, 12 in run 11 to 12 of A on 2027-03-01: in doubt
        S1, from one of 11, 12: failed, with cubes under a minimum of 30 (day 56: 20)
        no sample counts for this run

    Undersampled pours
      A on 2027-03-01: no sample counts for 1 of 1 run
        run 11 to 12, 16 m3

    Samples of uncertain identity
      S1, labelled ticket 1?, date *, mix *: fits several loads of one run, but is too late to count for it, and it failed (day 56: 20)
        could be 11, 12 in run 11 to 12 of A on 2027-03-01
    """)
}

test "a truck that's over the volume limit needs a sample for each such volume" with scenarios {
  loads = "1,2027-03-01,V,40,Slab\n2,2027-03-01,V,40.001,Wall"
  var cubes = ""
  for (sample, ticket) in [("S1", 1), ("S2", 1), ("S3", 2), ("S4", 2)] {
    cubes.add("{sample},a,{ticket},,,28,45\n{sample},b,{ticket},,,28,45\n")
  }

  expect_report(Files(loads, cubes), 1, """
    2 parts: 0 in doubt, 1 undersampled, 0 awaiting results, 1 supported

    Wall: undersampled
      load 2 in run 2 of V on 2027-03-01: undersampled
        S3, from 2: passed, 45 against a minimum of 30 (day 28: 45, 45)
        S4, from 2: passed, 45 against a minimum of 30 (day 28: 45, 45)
        this run has 2 of the 3 samples that its 40.001 m3 needs

    Slab: supported
      load 1 in run 1 of V on 2027-03-01: supported
        S1, from 1: passed, 45 against a minimum of 30 (day 28: 45, 45)
        S2, from 1: passed, 45 against a minimum of 30 (day 28: 45, 45)

    Undersampled pours
      V on 2027-03-01: too few samples count for 1 of 2 runs
        run 2, 40.001 m3
    """)
}

test "runs are cut by volume in order of time, and a truck that's over it stands alone"
    with scenarios {
  rules = "C30/37,,10,28,30,1,33,,"
  log = """
    ticket,date,time,mix,m3,parts
    204,2026-11-02,13:00,C30/37,12,Raft
    202,2026-11-02,10:15,C30/37,6,Pad 2
    203,2026-11-02,11:00,C30/37,4,Pad 3
    201,2026-11-02,9:30,C30/37,4,Pad 1
    """
  cubes = """
    S1,a,202,2026-11-02,C30/37,28,41
    S2,a,204,2026-11-02,C30/37,28,42
    """
  expect_report(Files { ..Files(cubes: cubes, rules: rules), log }, 1, """
    4 parts: 0 in doubt, 2 undersampled, 0 awaiting results, 2 supported

    Pad 3: undersampled
      load 203 in run 203 of C30/37 on 2026-11-02: undersampled
        no sample counts for this run

    Raft: undersampled
      load 204 in run 204 of C30/37 on 2026-11-02: undersampled
        S2, from 204: passed, 42 against a minimum of 33 (day 28: 42)
        this run has 1 of the 2 samples that its 12 m3 needs

    Pad 1: supported
      load 201 in run 201 to 202 of C30/37 on 2026-11-02: supported
        S1, from 202: passed, 41 against a minimum of 33 (day 28: 41)

    Pad 2: supported
      load 202 in run 201 to 202 of C30/37 on 2026-11-02: supported
        S1, from 202: passed, 41 against a minimum of 33 (day 28: 41)

    Undersampled pours
      C30/37 on 2026-11-02: too few samples count for 2 of 3 runs
        run 203, 4 m3
        run 204, 12 m3
    """)
}
