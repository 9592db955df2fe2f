import ./days { week_of }
import ./example { example_plan }
import ./fixtures { dawn_of, monday }

const sample = example_plan(week_of(monday))

fn reread(written: Plan) -> Plan? { read_saved(json.encode(Saved { plan: written }))?.plan }

test "a plan reads back, unless its ids are repeated or lead nowhere" {
  expect reread(sample) == sample
  expect reread(Plan { ..sample, guides: [] }) is none
  expect reread(Plan { ..sample, guides: sample.guides + sample.guides }) is none
  expect reread(Plan { ..sample, sessions: sample.sessions + sample.sessions }) is none
}

// This is a backup from the first version of the page.
const first_version = `{"plan":{"sessions":[],"guides":[],"limits":{"weekly_growth":10,"long_run_growth":20,"look_back":1,"recovery_days":1}},"told":[{"guide":{"id":101,"name":"Ana","contact":"","fastest":300,"longest":300,"hours":[],"absences":[]},"duties":[{"session":1,"kind":"easy","day":20833,"leg":{"from":480,"to":510,"distance":50},"pace":360,"top_pace":360,"meeting_place":"","part":"whole"}]}],"signature":"Jo","is_example":false}`

test "an old backup opens with its messages" {
  found = read_saved(first_version) else panic("it can't be read")
  expect outbox.updates(found.plan, found.told, dawn_of(monday)).map(it => it.dropped.size) == [1]
}

expect read_saved(each("", "\{}", "[1]", "not a plan")) is none
