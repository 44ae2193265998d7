// Files that are refused, because they can't be read or could be misread.
import server/scenarios { run_command }
import ../fixtures { Files, lab_heading, usual_rules }
import ../main { expect_refusal, on_a_machine, refusal, run_on }
import ../report { lines_of }
import ../sites

test "a bad file is named, and nothing is reported" with scenarios {
  on_a_machine(() => {
    expect run_on(Files("1,2027-03-01,Z,8,Slab")) == refusal("loads.csv:2: mix Z has no rules")
    expect run_command("absent loads.csv week1.csv") == refusal("absent: no such file or folder")
    expect run_command("rules.csv loads.csv").exit_code == 2
  })
}

test "two ditto marks don't swallow the row between them" with scenarios {
  joined = "a quoted cell seems to run into the next row, so take out its quotes or line breaks"
  loads = "1,2027-03-01,A,8,Slab\n2,2027-03-01,A,8,\"\n3,2027-03-01,A,8,\""
  expect_refusal(Files(loads, "S1,a,1,,,28,45"), "loads.csv:3: {joined}, and put ; between parts")

  report = "notes,{lab_heading}dry,S1,a,1,,,28,45\n\",S2,a,1,,,28,10\n\",S3,a,1,,,28,45"
  expect_refusal(Files("1,2027-03-01,A,8,Slab").with_lab_reports([report]), "week1.csv:3: {joined}")
}

test "ditto marks in the log's parts are refused with a word on how to list them" with scenarios {
  loads = "101,2026-11-02,C30/37,8,Bay 1\n102,2026-11-02,C30/37,8,\"\n103,2026-11-02,C30/37,8,\"\n"
  expect_refusal(
    Files(loads, "S1,a,101,2026-11-02,C30/37,28,44", "C30/37,1,,28,30,1,33,,"),
    "loads.csv:3: a quoted cell seems to run into the next row, so take out its quotes or line breaks, and put ; between parts",
  )
}

test "parts that are listed with a comma or a line break are refused" with scenarios {
  cubes = "S1,a,1106,2026-11-02,C40/50,28,55\nS2,a,1107,2026-11-09,C40/50,28,20"
  (parts, shown) =
    each(("Column 1, Column 2", "Column 1, Column 2"), ("Column 1\nColumn 2", "Column 1 Column 2"))
  loads = "1106,2026-11-02,C40/50,6,Column 1\n1107,2026-11-09,C40/50,6,\"{parts}\""
  expect_refusal(
    Files(loads, cubes, "C40/50,3,,28,30,1,46,,"),
    "loads.csv:3: part {shown} has a comma or a line break in its name, so put ; between parts",
  )
}

test "a sample of mix A* can't pass for one of mix A" with scenarios {
  loads = "1,2027-03-01,A,8,Slab\n2,2027-03-01,A*,8,Wall"
  expect_refusal(
    Files(loads, "S1,a,1,2027-03-01,A*,28,35", usual_rules + "\nA*,2,,28,30,1,40,,"),
    "rules.csv:6: mix A* has a ? or a *, which only a sample's label may have",
  )
}

test "a damaged file is refused or reported on, and never crashes" (
  seed: u64,
  file: u8,
  position: u16,
  byte: u8,
) {
  site = sites.draw(seed)
  var texts: List<Text> = [site.rules(), site.log(), site.lab_report()]
  var damaged = copy texts[file % 3].bytes
  damaged[Int(position) % damaged.size] = byte
  texts[file % 3] = damaged.utf8_lossy()
  files = Files { rules: texts[0], log: texts[1], lab_reports: [texts[2]], decisions: none }
  _ = lines_of(files) catch mistake {
    expect mistake.line >= 1 and not mistake.message.is_empty()
    return
  }
}

test "a damaged file of decisions is refused or reported on, and never crashes" (
  seed: u64,
  position: u16,
  byte: u8,
) {
  site = sites.draw_decided(seed)
  var damaged = sites.decisions_file(site.decisions else panic("it's decided")).into_bytes()
  damaged[Int(position) % damaged.size] = byte
  _ = lines_of(Files { ..Files.of(site), decisions: damaged.utf8_lossy() }) catch mistake {
    expect mistake.line >= 1 and not mistake.message.is_empty()
    return
  }
}
