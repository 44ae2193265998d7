// pours RULES LOADS CUBES... [--decisions FILE]
//
// Reads the files, and prints a finding for each part of the structure.
import cli
import io
import system
import ./closing { Closing }
import ./decisions
import ./deliveries
import ./findings
import ./lab
import ./mixes
import ./report { Report }
import ./runs
import ./sheet { Mistake }

// Pairs test cubes with concrete deliveries, and lists each structural part as supported, closed
// by a decision, awaiting results, undersampled or in doubt. Exits with 1 if anything needs
// attention.
data Options {
  // CSV: mix, run_loads, run_m3, final_age, latest_age, cubes, min_result, consecutive, min_mean
  rules: cli.File,
  loads: cli.File,  // CSV: ticket, date, time (optional), mix, m3, parts (separated by ;)
  // CSVs, oldest first: sample, cube, ticket, date, mix, age, strength (? and * mark smudges)
  cubes: LabFiles,
  // CSV: ref, part, date, tickets, action (accepted or removed), samples, lowest
  decisions: cli.File?,
}

type LabFiles = List<cli.File> where it.size > 0

Options is cli.Cli {
  rules as "RULES", loads as "LOADS", cubes as "CUBES", decisions as "--decisions FILE"
}

data BadFile { message: Text }

fn read_file<T: Owned>(file: cli.File, parse: fn(Str) -> T fails Mistake) -> T {
  text = io.read_text(file.path()) catch e { fail BadFile { message: "{e.unquoted()}" } }
  parse(text) catch e {
    fail BadFile { message: "{file.text()}:{e.line}: {e.message}" }
  }
}

fn report_on(options: Options) -> Report {
  known_mixes = read_file(options.rules, text => mixes.read(text))
  all_runs = runs.split(read_file(options.loads, text => deliveries.read(text, known_mixes)))
  var register = lab.Register()
  for file in options.cubes { read_file(file, text => register.read(text)) }
  samples = register.samples()
  assessment = findings.assess(all_runs, samples, known_mixes)
  file = options.decisions else return Report(all_runs, assessment)
  decided = read_file(file, text => decisions.read(text, all_runs, samples))
  Report(all_runs, assessment, Closing(decided, all_runs, assessment))
}

fn main() -> u8 {
  options = cli.read<Options>("pours", reject_repeats: true) catch e { return cli.report(e) }
  found = report_on(options) catch e {
    return io.report(2, "pours: {system.unquoted_line(e.message)}")
  }

  io.with_stdout(add => found.write(add)) catch e {
    return io.report(3, "pours: the report is incomplete: {e}")
  }

  if found.is_all_clear() { 0 } else { 1 }
}
