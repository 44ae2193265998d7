// Several files from the laboratory, which bring its cubes up to date.
import server/scenarios { run_command, write_file }
import ../fixtures { Files, decisions_heading, lab_heading }
import ../main { expect_refusal, expect_report, on_a_machine, refusal, run_on, write_files }

const column_rules = "C40/50,1,,28,30,2,46,,"
const one_column = "1107,2026-11-09,C40/50,6,Column 1"
const two_columns = one_column + "\n1108,2026-11-09,C40/50,6,Column 2"

test "a later report gives the results of due cubes, and adds new ones" with scenarios {
  week1 = lab_heading + """
    S1,a,1107,2026-11-09,C40/50,7,38
    S1,b,1107,2026-11-09,C40/50,28,
    S1,c,1107,2026-11-09,C40/50,28,
    S2,a,1108,2026-11-09,C40/50,7,39.5
    """
  week2 = lab_heading + """
    S1,b,1107,2026-11-09,C40/50,28,52
    S1,c,1107,2026-11-09,C40/50,28,53
    S2,b,1108,2026-11-09,C40/50,28,50
    S2,c,1108,2026-11-09,C40/50,28,51
    """
  files = Files(two_columns, rules: column_rules).with_lab_reports([week1, week2])
  expect_report(files, 0, """
    2 parts: 0 in doubt, 0 undersampled, 0 awaiting results, 2 supported

    Column 1: supported
      load 1107 in run 1107 of C40/50 on 2026-11-09: supported
        S1, from 1107: passed, 52.5 against a minimum of 46 (day 7: 38; day 28: 52, 53)

    Column 2: supported
      load 1108 in run 1108 of C40/50 on 2026-11-09: supported
        S2, from 1108: passed, 50.5 against a minimum of 46 (day 7: 39.5; day 28: 50, 51)
    """)
}

test "a later report has its own headings, order and spelling" with scenarios {
  week1 = lab_heading + """
    S1,a,110?,2026-11-09,C40/50,28,
    S1,b,110?,2026-11-09,C40/50,28,
    S2,a,1108,2026-11-09,C40/50,28,
    S2,b,1108,2026-11-09,C40/50,28,
    """
  week2 = """
    strength,age,sample,cube,mix,date,ticket,note
    51,28,s2,B,c40/50,2026-11-09,1108,
    50,28,s2,A,c40/50,2026-11-09,1108,
    44.5,29, s1 ,B,c40/50,2026-11-09,110?,crushed a day late
    43,28,s1,A,c40/50,2026-11-09,110?,
    """
  files = Files(two_columns, rules: column_rules).with_lab_reports([week1, week2])
  expect_report(files, 1, """
    2 parts: 2 in doubt, 0 undersampled, 0 awaiting results, 0 supported

    Column 1: in doubt
      load 1107 in run 1107 of C40/50 on 2026-11-09: in doubt
        S1, perhaps from 1107: failed, 43.75 against a minimum of 46 (day 28: 43; day 29: 44.5)
        no sample counts for this run

    Column 2: in doubt
      load 1108 in run 1108 of C40/50 on 2026-11-09: in doubt
        S1, perhaps from 1108: failed, 43.75 against a minimum of 46 (day 28: 43; day 29: 44.5)
        S2, from 1108: passed, 50.5 against a minimum of 46 (day 28: 50, 51)

    Undersampled pours
      C40/50 on 2026-11-09: no sample counts for 1 of 2 runs
        run 1107, 6 m3

    Samples of uncertain identity
      S1, labelled ticket 110?, date 2026-11-09, mix C40/50: fits several runs, so it counts for none, and it failed (day 28: 43; day 29: 44.5)
        could be 1107 in run 1107 of C40/50 on 2026-11-09
        could be 1108 in run 1108 of C40/50 on 2026-11-09
    """)
}

test "a report may be empty, and a repeated cube doesn't complete a sample" with scenarios {
  week1 = lab_heading + """
    S1,a,1107,2026-11-09,C40/50,28,52
    S2,a,1108,2026-11-09,C40/50,28,50
    S2,b,1108,2026-11-09,C40/50,28,
    """
  week3 = lab_heading + """
    S1,a,1107,2026-11-09,C40/50,28,52
    S2,a,1108,2026-11-09,C40/50,28,50
    S2,b,1108,2026-11-09,C40/50,28,53
    """
  files = Files(two_columns, rules: column_rules).with_lab_reports([week1, lab_heading, week3])
  expect_report(files, 1, """
    2 parts: 0 in doubt, 0 undersampled, 1 awaiting results, 1 supported

    Column 1: awaiting results
      load 1107 in run 1107 of C40/50 on 2026-11-09: awaiting results
        S1, from 1107: awaiting its 28-day result (day 28: 52)

    Column 2: supported
      load 1108 in run 1108 of C40/50 on 2026-11-09: supported
        S2, from 1108: passed, 51.5 against a minimum of 46 (day 28: 50, 53)
    """)
}

test "cubes that were due on time may turn out to be late" with scenarios {
  week1 = lab_heading + """
    S1,a,1107,2026-11-09,C40/50,28,
    S1,b,1107,2026-11-09,C40/50,28,
    """
  week2 = lab_heading + """
    S1,a,1107,2026-11-09,C40/50,35,54
    S1,b,1107,2026-11-09,C40/50,35,55
    """
  files = Files(one_column, rules: column_rules).with_lab_reports([week1, week2])
  expect_report(files, 1, """
    1 part: 0 in doubt, 1 undersampled, 0 awaiting results, 0 supported

    Column 1: undersampled
      load 1107 in run 1107 of C40/50 on 2026-11-09: undersampled
        S1, from 1107: has no 28-day result, and later cubes don't count (day 35: 54, 55)
        no sample counts for this run

    Undersampled pours
      C40/50 on 2026-11-09: no sample counts for 1 of 1 run
        run 1107, 6 m3
    """)
}

test "a weak group and a decision can each take samples from several reports" with scenarios {
  loads = """
    1041,2026-11-02,C30/37,8,Slab 1
    1120,2026-11-09,C30/37,8,Slab 2
    1203,2026-11-16,C30/37,8,Slab 3
    """
  week1 = lab_heading + """
    S1,a,1041,2026-11-02,C30/37,28,34
    S1,b,1041,2026-11-02,C30/37,28,35
    S2,a,1120,2026-11-09,C30/37,28,
    S2,b,1120,2026-11-09,C30/37,28,
    """
  week2 = lab_heading + """
    S2,a,1120,2026-11-09,C30/37,28,41
    S2,b,1120,2026-11-09,C30/37,28,42
    S3,a,1203,2026-11-16,C30/37,28,
    S3,b,1203,2026-11-16,C30/37,28,
    """
  week3 = lab_heading + """
    S3,a,1203,2026-11-16,C30/37,28,34.5
    S3,b,1203,2026-11-16,C30/37,28,35.5
    """
  rows = """
    NCR-4,Slab 1,2026-11-02,1041,accepted,S1;S3,34
    NCR-5,Slab 2,2026-11-09,1120,accepted,S1,34
    """
  undecided = """
    3 parts: 3 in doubt, 0 undersampled, 0 awaiting results, 0 supported

    Slab 1: in doubt
      load 1041 in run 1041 of C30/37 on 2026-11-02: in doubt
        S1, from 1041: passed, 34.5 against a minimum of 33 (day 28: 34, 35)
        results S1, S2, S3, taken as consecutive: failed, averaging 37 against a minimum of 38

    Slab 2: in doubt
      load 1120 in run 1120 of C30/37 on 2026-11-09: in doubt
        S2, from 1120: passed, 41.5 against a minimum of 33 (day 28: 41, 42)
        results S1, S2, S3, taken as consecutive: failed, averaging 37 against a minimum of 38

    Slab 3: in doubt
      load 1203 in run 1203 of C30/37 on 2026-11-16: in doubt
        S3, from 1203: passed, 35 against a minimum of 33 (day 28: 34.5, 35.5)
        results S1, S2, S3, taken as consecutive: failed, averaging 37 against a minimum of 38
    """
  decided = """
    3 parts: 2 in doubt, 0 undersampled, 0 awaiting results, 1 closed, 0 supported

    Slab 2: in doubt
      load 1120 in run 1120 of C30/37 on 2026-11-09: in doubt
        S2, from 1120: passed, 41.5 against a minimum of 33 (day 28: 41, 42)
        results S1, S2, S3, taken as consecutive: failed, averaging 37 against a minimum of 38
        NCR-5: accepted 1120, but doesn't cover S3

    Slab 3: in doubt
      load 1203 in run 1203 of C30/37 on 2026-11-16: in doubt
        S3, from 1203: passed, 35 against a minimum of 33 (day 28: 34.5, 35.5)
        results S1, S2, S3, taken as consecutive: failed, averaging 37 against a minimum of 38

    Slab 1: closed
      load 1041 in run 1041 of C30/37 on 2026-11-02: closed
        S1, from 1041: passed, 34.5 against a minimum of 33 (day 28: 34, 35)
        results S1, S2, S3, taken as consecutive: failed, averaging 37 against a minimum of 38
        NCR-4: accepted 1041
    """
  files = Files(loads, rules: "C30/37,1,,28,30,2,33,3,38").with_lab_reports([week1, week2, week3])
  expect_report(files, 1, undecided)
  expect_report(Files { ..files, decisions: decisions_heading + rows }, 1, decided)
}

test "a changed label is refused by its later file and line" with scenarios {
  week1 = lab_heading + """
    S1,a,1107,2026-11-09,C40/50,28,
    S1,b,1107,2026-11-09,C40/50,28,
    """
  week2 = lab_heading + """
    S1,a,1107,2026-11-09,C40/50,28,52
    S1,b,1108,2026-11-09,C40/50,28,53
    """
  expect_refusal(
    Files(two_columns, rules: column_rules).with_lab_reports([week1, week2]),
    "week2.csv:3: sample S1 has another ticket, date or mix in an earlier file",
  )
}

test "a cube that's twice in a later file is refused by that file and line" with scenarios {
  week1 = lab_heading + """
    S1,a,1107,2026-11-09,C40/50,28,
    S1,b,1107,2026-11-09,C40/50,28,
    """
  week2 = lab_heading + """
    S1,a,1107,2026-11-09,C40/50,28,52
    S1,b,1107,2026-11-09,C40/50,28,53
    S1,A,1107,2026-11-09,C40/50,28,52
    """
  expect_refusal(
    Files(one_column, rules: column_rules).with_lab_reports([week1, week2]),
    "week2.csv:4: cube A of sample S1 is already on line 2",
  )
}

test "a later report can't wipe out a failure" with scenarios {
  label = "1107,2026-11-09,C40/50"
  week1 = lab_heading + "S1,a,{label},28,50\nS1,b,{label},28,30"
  week2 = lab_heading + "S1,a,{label},28,50\nS1,b,{label}," + each("28,50", "28,", "7,30")
  expect_refusal(
    Files(one_column, rules: column_rules).with_lab_reports([week1, week2]),
    "week2.csv:3: cube b of sample S1 gave 30 on day 28 in an earlier file, which a later one can't change",
  )
}

test "a changed result is refused at its own line, after a new sample's" with scenarios {
  loads = """
    101,2026-11-02,C30/37,8,Bay 1
    102,2026-11-02,C30/37,8,Bay 2
    103,2026-11-02,C30/37,8,Bay 3
    """
  week1 = lab_heading + "S1,a,101,2026-11-02,C30/37,28,30"
  week2 = lab_heading + "S2,a,102,2026-11-02,C30/37,28,44\nS1,a,101,2026-11-02,C30/37,28,40"
  expect_refusal(
    Files(loads, rules: "C30/37,1,,28,30,1,33,,").with_lab_reports([week1, week2]),
    "week2.csv:3: cube a of sample S1 gave 30 on day 28 in an earlier file, which a later one can't change",
  )
}

test "a later report that's missing or has no headings isn't skipped" with scenarios {
  on_a_machine(() => {
    arguments = write_files(Files())
    write_file("blank", "")
    expect run_command("{arguments} absent week1.csv") == refusal("absent: no such file or folder")
    expect run_command("{arguments} blank") == refusal("blank:1: there's no column called sample")
  })
}
