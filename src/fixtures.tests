// Small files for the tests, which only have to write the rows.
import ./deliveries { Load }
import ./lab { Sample }
import ./mixes { Mix }
import ./sheet { Mistake }

pub const rules_heading =
  "mix,run_loads,run_m3,final_age,latest_age,cubes,min_result,consecutive,min_mean\n"

pub const log_heading = "ticket,date,mix,m3,parts\n"
pub const lab_heading = "sample,cube,ticket,date,mix,age,strength\n"
pub const decisions_heading = "ref,part,date,tickets,action,samples,lowest\n"

// A and B have runs of 2 loads, and V has runs of 20 m3. G has a rule for 3 consecutive results.
pub const rules = rules_heading + """
  A,2,,28,30,1,30,,
  B,2,,28,30,1,40,,
  V,,20,28,30,2,30,,
  G,2,,28,30,1,30,3,35
  """

pub fn test_mixes() -> Map<Text, Mix> { mixes.read(rules) }

pub fn loads_of(rows: Str) -> List<Load> { deliveries.read(log_heading + rows, test_mixes()) }

pub fn samples_in(reports: [Text]) -> List<Sample> {
  var register = lab.Register()
  for report in reports { register.read(report) }
  register.samples()
}

pub fn samples_of(rows: Str) -> List<Sample> { samples_in([lab_heading + rows]) }

// The line and message of the mistake that `read` finds in its input.
pub fn mistake_in<Input, T: Owned>(input: Input, read: fn(Input) -> T fails Mistake) -> Text {
  _ = read(input) catch e { return "{e.line}: {e.message}" }
  "no mistake"
}
