// The layout of a saved plan.
import json { Json }
import ./measure { Units }
import ./plan { Plan }

// A plan's lengths mean nothing without the units of its survey. `survey` says which one that is,
// and files from the first version leave it out.
data PlanFile { units: Units, plan: Plan, survey: Text? = none }

PlanFile is Json { is_saved = true }

pub data WrongUnits { saved: Units }

pub WrongUnits is Shown {
  fn text(self) -> LogLine { "it's in {@saved.name}, and the survey isn't" }
}

pub fn encode(plan: Plan, units: Units, survey: Str) -> Text {
  json.encode(PlanFile { units, plan, survey: Text(survey) })
}

pub fn decode(bytes: [u8], units: Units) -> Plan {
  file = json.decode_saved<PlanFile>(bytes)
  if file.units != units { fail WrongUnits { saved: file.units } }
  file.plan
}

// Returns none if the bytes aren't a plan, or don't say which survey it's for.
pub fn survey_of(bytes: [u8]) -> Text? {
  file = json.decode_saved<PlanFile>(bytes) catch json.Error(_) { return none }
  file.survey
}

pub proof fn a_plan_reads_back(plan: Plan, units: Units, survey: Text) {
  claim decode(encode(plan, units, survey), units) == plan
  claim survey_of(encode(plan, units, survey)) == survey
}

test "any plan reads back the same" (plan: Plan, units: Units, survey: Text) {
  expect decode(encode(plan, units, survey), units) == plan
}

test "a file from the first version still opens, with no topsoil or paving" {
  text = `{"units":"feet","plan":{"pads":[{"x":1,"y":2,"width":3000,"length":4000,"height":5,"tilt_east":6,"tilt_north":7,"side_slope":80}],"shrinkage":9}}`
  saved = text.replace(`80}`, `80,"paving":0}`).replace(`9}}`, `9,"topsoil":0},"survey":"a.csv"}`)
  expect encode(decode(text, :feet), :feet, "a.csv") == saved
  expect survey_of(text) is none
  expect decode(text, :meters) fails WrongUnits { saved: :feet }
  expect decode(text.replace(":80", ":0"), :feet) fails json.Error { .. }
}
