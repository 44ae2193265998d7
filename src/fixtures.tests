// Small files for the tests, which only have to write the rows.
import ./decisions { Decision }
import ./deliveries { Load }
import ./findings { Assessment }
import ./lab { Sample }
import ./mixes { Mix }
import ./runs { Run }
import ./sheet { Mistake }
import ./sites { Site }

pub const rules_heading =
  "mix,run_loads,run_m3,final_age,latest_age,cubes,min_result,consecutive,min_mean\n"

pub const log_heading = "ticket,date,mix,m3,parts\n"
pub const lab_heading = "sample,cube,ticket,date,mix,age,strength\n"
pub const decisions_heading = "ref,part,date,tickets,action,samples,lowest\n"

// A and B have runs of 2 loads, and V has runs of 20 m3. G has a rule for 3 consecutive results.
pub const usual_rules = """
  A,2,,28,30,1,30,,
  B,2,,28,30,1,40,,
  V,,20,28,30,2,30,,
  G,2,,28,30,1,30,3,35
  """

// The whole text of each of a site's files. With no `decisions`, there's no file of them.
pub data Files { rules: Text, log: Text, lab_reports: List<Text>, decisions: Text? }

// Takes each file's rows, and adds its headings.
pub fn Files.new(
  loads: Str = "",
  cubes: Str = "",
  rules: Str = usual_rules,
  decisions: Str? = none,
) -> Files {
  Files {
    rules: rules_heading + rules,
    log: log_heading + loads,
    lab_reports: [lab_heading + cubes],
    decisions: decisions.map(rows => decisions_heading + rows),
  }
}

// The same site, with these whole files from the laboratory.
pub fn Files.with_lab_reports(self, take lab_reports: List<Text>) -> Files {
  Files { ..self, lab_reports }
}

pub fn Files.of(site: Site) -> Files {
  Files {
    rules: site.rules(),
    log: site.log(),
    lab_reports: [site.lab_report()],
    decisions: site.decisions.map(rows => sites.decisions_file(rows)),
  }
}

// What the program makes of the files, before it closes any load or words its report.
pub data Assessed {
  known_mixes: Map<Text, Mix>,
  runs: List<Run>,
  assessment: Assessment,
  decisions: List<Decision>?,
}

pub fn Files.assess(self) -> Assessed {
  known_mixes = mixes.read(@rules)
  all_runs = runs.split(deliveries.read(@log, known_mixes))
  samples = samples_in(@lab_reports)
  Assessed {
    known_mixes,
    runs: all_runs,
    assessment: findings.assess(all_runs, samples, known_mixes),
    decisions: @decisions.map(text => decisions.read(text, all_runs, samples)),
  }
}

// The rows of samples S0, S1 and so on, each of which has one cube that's given as
// "ticket,date,mix,age,strength".
pub fn one_cube_samples(cubes: [Str]) -> Text {
  List.filled_by(cubes.size, at => "S{at},a,{cubes[at]}\n").join("")
}

pub fn usual_mixes() -> Map<Text, Mix> { mixes.read(rules_heading + usual_rules) }

pub fn loads_of(rows: Str) -> List<Load> { deliveries.read(log_heading + rows, usual_mixes()) }

pub fn samples_in(reports: [Text]) -> List<Sample> {
  var register = lab.Register()
  for report in reports { register.read(report) }
  register.samples()
}

// The line and message of the mistake that `read` finds in its input.
pub fn mistake_in<Input, T: Owned>(input: Input, read: fn(Input) -> T fails Mistake) -> Text {
  _ = read(input) catch e { return "{e.line}: {e.message}" }
  "no mistake"
}
