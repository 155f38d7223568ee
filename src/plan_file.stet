// The layout of a saved plan.
import json { Json }
import ./measure { Units }
import ./plan { Plan }

// A plan's lengths mean nothing without the units of its survey.
data PlanFile { units: Units, plan: Plan }

PlanFile is Json { is_saved = true }

pub data WrongUnits { saved: Units }

pub WrongUnits is Shown {
  fn text(self) -> LogLine { "it's in {@saved.name}, and the survey isn't" }
}

pub fn encode(plan: Plan, units: Units) -> Text { json.encode(PlanFile { units, plan }) }

pub fn decode(bytes: [u8], units: Units) -> Plan {
  file = json.decode_saved<PlanFile>(bytes)
  if file.units != units { fail WrongUnits { saved: file.units } }
  file.plan
}

pub proof fn a_plan_reads_back(plan: Plan, units: Units) {
  claim decode(encode(plan, units), units) == plan
}

test "any plan reads back the same" (plan: Plan, units: Units) {
  expect decode(encode(plan, units), units) == plan
}

test "a file from the first version still opens" {
  text = `{"units":"feet","plan":{"pads":[{"x":1,"y":2,"width":3000,"length":4000,"height":5,"tilt_east":6,"tilt_north":7,"side_slope":80}],"shrinkage":9}}`
  expect encode(decode(text, :feet), :feet) == text
  expect decode(text, :meters) fails WrongUnits { saved: :feet }
  expect decode(text.replace(":80", ":0"), :feet) fails json.Error { .. }
}
