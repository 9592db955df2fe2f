import ./days { week_of }
import ./example { example_plan }
import ./fixtures { dawn, first_backup, monday }
import ./free_time { FreeTime }
import ./outbox { updates }
import ./plan { Plan }

const sample = example_plan(week_of(monday))

fn reread(written: Plan) -> Plan? { read_saved(json.encode(Saved { plan: written }))?.plan }

test "a plan reads back, unless its ids are repeated or lead nowhere" {
  expect reread(sample) == sample
  expect reread(Plan { ..sample, guides: [] }) is none
  expect reread(Plan { ..sample, guides: sample.guides + sample.guides }) is none
  expect reread(Plan { ..sample, sessions: sample.sessions + sample.sessions }) is none
}

test "a backup from the first version of the page opens with a removed guide's message" {
  var file = json.Tree.read_json(first_backup) else panic("it isn't JSON")
  expect file.put_at(["plan", "sessions"], :list([])) and file.put_at(["plan", "guides"], :list([]))
  found = read_saved(file.json()) else panic("it can't be read")
  expect updates(found.plan, found.told, dawn).map(it => it.dropped.size) == [1]
  expect found.plan.free_time == FreeTime {} and found.told[0].guide.notice == 0
}

expect read_saved(each("", "\{}", "[1]", "not a plan")) is none

// The path to each member of an object, at any depth.
fn members_of(tree: json.Tree) -> List<List<Text>> {
  var paths = List<List<Text>>()
  if tree is :list(items) {
    for at, item in items { paths.append(members_of(item).map(it => ["{at}"] + it)) }
  } else if tree is :object(fields) {
    for at, name in fields.names {
      paths.push([name])
      paths.append(members_of(fields.values[at]).map(it => [name] + it))
    }
  }

  paths
}

test "a file is refused if it lacks anything that the first backups had" {
  whole = json.Tree.read_json(first_backup) else panic("it isn't JSON")
  expect read_backup(whole.json()) is not none
  for member in members_of(whole) {
    path = member.map(it => it[..])
    var without = copy whole, emptied = copy whole
    expect without.remove_at(path) is not none and emptied.put_at(path, :null)
    expect (member, read_backup(without.json()) is none) == (member, true)
    expect (member, read_backup(emptied.json()) is none) == (member, true)
  }
}
