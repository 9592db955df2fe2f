import json
import ./days { week_of }
import ./duty { briefing_for }
import ./example { example_plan }
import ./fixtures { dawn, monday, run }
import ./outbox { updates }
import ./plan { Plan }
import ./reading { read_saved }
import ./restoring { restore }

const sample = example_plan(week_of(monday))

fn news(saved: Saved) -> List<Text> {
  waiting = updates(saved.plan, saved.told, dawn)
  waiting.map(it => "{it.guide.name} +{it.added.size} -{it.dropped.size}")
}

fn reopened(saved: Saved) -> Saved {
  read_saved(json.encode(saved)) else panic("it can't be read")
}

const first_visit = Saved {
  plan: sample,
  told: sample.guides.map(it => briefing_for(sample, it)),
  is_example: true,
}

// An earlier version of the page saved this when she typed Ana over Priya.
const ana_as_priya = Plan {
  ..sample,
  guides: sample.guides.map(it => if it.name == "Priya" {
    Guide { ..it, name: "Ana" }
  } else {
    it
  }),
}

test "a guide who was saved with an example guide's id is asked, and can be called off" {
  var written = Saved { ..first_visit, is_example: each(true, false) }
  for _ in 0..each(1, 2) { written.change_plan(ana_as_priya) }
  var saved = reopened(written)
  expect news(saved) == ["Ana +12 -0"]

  _ = saved.record_told(briefing_for(saved.plan, saved.plan.guides[0]))
  expect reopened(saved) == saved and news(saved).is_empty()

  var restored = copy saved
  restore(edit restored, reopened(written))
  expect news(restored) == ["Ana +12 -0"]
  restore(edit saved, first_visit)
  expect news(saved) == ["Ana +0 -12"]
}

test "a guide saved with an example guide's id isn't asked again if told only of her own runs" {
  person = ana_as_priya.guides[0]
  plan = Plan { sessions: [run(1, :easy, monday, 50, cover: :solo(person.id))], guides: [person] }
  var written = Saved { plan, told: [briefing_for(plan, person)] }
  expect news(reopened(written)).is_empty()
  written.change_plan(Plan {})
  expect news(reopened(written)) == ["Ana +0 -1"]
}
