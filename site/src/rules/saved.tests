import ./days { week_of }
import ./example { example_plan }
import ./fixtures { monday }

const sample = example_plan(week_of(monday))

fn reread(written: Plan) -> Plan? { read_saved(json.encode(Saved { plan: written }))?.plan }

test "a plan reads back, unless its ids are repeated or lead nowhere" {
  expect reread(sample) == sample
  expect reread(Plan { ..sample, guides: [] }) is none
  expect reread(Plan { ..sample, guides: sample.guides + sample.guides }) is none
  expect reread(Plan { ..sample, sessions: sample.sessions + sample.sessions }) is none
}

expect read_saved(each("", "\{}", "[1]", "not a plan")) is none
