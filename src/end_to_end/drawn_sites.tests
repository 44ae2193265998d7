// Compares the command with the model, on sites that are drawn at random.
import random
import server/scenarios { CommandResult }
import ../fixtures { Files }
import ../main { on_a_machine, run_on }
import ../model { Model }
import ../model_report { Expected }
import ../sites { Site }

// These words are from every kind of line and outcome that the report has.
const every_kind_of_line: List<Text> = [
  "0 parts:",
  ": in doubt",
  ": undersampled",
  ": awaiting results",
  ": supported",
  "perhaps from one of",
  ": passed",
  ": failed, 2",
  "by its weakest cube",
  "with cubes under",
  "for another mix",
  "awaiting its",
  "later cubes don't count",
  "taken as consecutive",
  "results that must average",
  "no sample counts for 1 of 2 runs",
  "too few samples count",
  "has 1 of the 2 samples",
  "matches no load in the log, and it failed",
  "disagrees with the log",
  "fits several runs",
  "so it counts for that run",
  "too late to count",
]

fn draw_either(seed: u64) -> Site {
  if seed % 2 == 0 { sites.draw(seed) } else { sites.draw_decided(seed) }
}

// Runs the command on the site with these files from the laboratory, and returns what the model
// expected of it.
fn expect_as_modelled(site: Site, lab_reports: [Text]) -> Expected {
  printed = run_on(Files.of(site).with_lab_reports(lab_reports))

  // Where a line has several right wordings, expect the one that was printed.
  expected = model_report.expected_of(Model(site))
  lines = printed.stdout.lines()
  var stdout = ""
  for at, wordings in expected.lines {
    stdout.add("{wordings.first_where(wording => lines.get(at) == wording[..]) else wordings[0]}\n")
  }

  expect printed == CommandResult { exit_code: expected.exit_code, stdout }
  expected
}

// Compares 1,000 fixed sites with the model, and expects each phrase in some report. Returns the
// first lines of the reports that were all clear.
fn expect_fixed_sites(draw: fn(u64) -> Site, phrases: [Text]) -> List<Text> {
  var unseen = copy phrases, all_clear = List<Text>()
  on_a_machine(
    () => for seed in 0..1000 {
      site = draw(u64(seed))
      expected = expect_as_modelled(site, [site.lab_report()])
      unseen.retain(phrase => not expected.lines.any(line => line[0].contains(phrase)))
      if expected.exit_code == 0 { all_clear.push(expected.lines[0][0]) }
    }
  )

  expect unseen == []
  all_clear
}

test "the whole report and the exit code match the model's" (seed: u64) with scenarios {
  site = sites.draw(seed)
  on_a_machine(() => _ = expect_as_modelled(site, [site.lab_report()]))
}

test "1,000 fixed sites match the model, and have every kind of line between them" with scenarios {
  set_time_limit(120s)
  all_clear = expect_fixed_sites(sites.draw, every_kind_of_line)
  expect all_clear.any(summary => not summary.starts_with("0 parts:"))
}

test "with decisions, the whole report and the exit code match the model's" (seed: u64)
    with scenarios {
  site = sites.draw_decided(seed)
  on_a_machine(() => _ = expect_as_modelled(site, [site.lab_report()]))
}

test "1,000 fixed sites with decisions match the model, and have every kind of ruling"
    with scenarios {
  set_time_limit(120s)
  phrases: List<Text> = [": closed", ": removed", ": accepted", "cover S0", "cover S2, S1"]
  all_clear = expect_fixed_sites(sites.draw_decided, phrases)
  expect all_clear.any(summary => not summary.contains(" 0 closed"))
}

test "cutting the laboratory's file changes neither the report nor the exit code" (seed: u64)
    with scenarios {
  var rng = random.new(seed *% 3 +% 1)
  site = draw_either(seed)
  on_a_machine(() => {
    whole = run_on(Files.of(site))
    expect whole.exit_code <= 1
    expect run_on(Files.of(site).with_lab_reports(site.cut_reports(edit rng))) == whole
  })
}

test "weekly reports give the model's report on the cubes as they end up" (seed: u64)
    with scenarios {
  var rng = random.new(seed *% 3 +% 1)
  site = draw_either(seed)
  on_a_machine(() => _ = expect_as_modelled(site, site.weekly_reports(edit rng)))
}
