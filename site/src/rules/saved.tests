// What her guides are taken to know, through changes, messages, Clears and restores.
import random
import ./clearing { clear }
import ./days { Day, Slot, week_of }
import ./duty { briefing_for }
import ./example { example_plan }
import ./fixtures { ana, ben, dawn, monday, run, volunteer }
import ./notice { last_told_in }
import ./outbox { updates }
import ./restoring { restore }
import ./session { Cover, SessionId }

fn having_told_ana(day: Day) -> Saved {
  plan = Plan {
    sessions: [run(1, :easy, day, 50, cover: :solo(ana))],
    guides: [volunteer(ana, [])],
  }

  Saved { plan, told: [briefing_for(plan, plan.guides[0])] }
}

test "a guide who was called off is asked again, even if the backup has the run on another day" {
  var saved = having_told_ana(monday + 2)
  clear(edit saved, dawn)
  _ = saved.record_told(briefing_for(saved.plan, volunteer(ana, [])))
  restore(edit saved, having_told_ana(monday + 1))
  expect updates(saved.plan, saved.told, dawn).map(it => it.added.size) == [1]
}

test "a guide who was called off is asked again if she moves a restored run back to that day" {
  var saved = having_told_ana(monday + 1)
  tuesday_plan = copy saved.plan
  saved.change_plan(having_told_ana(monday + 2).plan)
  backup = copy saved
  _ = saved.record_told(briefing_for(saved.plan, volunteer(ana, [])))
  restore(edit saved, backup)
  saved.change_plan(tuesday_plan)
  expect updates(saved.plan, saved.told, dawn).map(it => it.added.size) == [1]
}

test "notice is waived after a restore only if it's plain what the guide was last told" {
  (here, there) = (having_told_ana(monday + 1), having_told_ana(monday + 2))
  var moved_on = copy here
  moved_on.change_plan(there.plan)
  _ = moved_on.record_told(there.told[0])

  (start, backup, days) = each(
    (here, here, [monday + 1].list()),
    (moved_on, here, [monday + 2].list()),
    (here, moved_on, List<Int>()),
    (here, there, List<Int>()),
  )

  var saved = copy start
  restore(edit saved, backup)
  expect last_told_in(saved, week_of(monday)).map(it => Int(it.duty.day)) == days
}

const real_guides = [volunteer(ana, []), volunteer(ben, [])]

const priya = example_plan(0).guides[0]

const example_backup = {
  plan = Plan { sessions: [run(9, :easy, monday + 2, 50, cover: :solo(priya.id))], guides: [priya] }

  Saved { plan, told: [briefing_for(plan, plan.guides[0])], is_example: true }
}

// `expected` is what the guides really think, which only a message that's sent can change.
fn expect_nobody_misled(saved: Saved, expected: [(GuideId, Duty)], now: Slot) {
  waiting = updates(saved.plan, saved.told, now)
  for guide in real_guides {
    message = waiting.first_where(it => it.guide.id == guide.id)
    planned = briefing_for(saved.plan, guide).duties
    for (id, duty) in expected {
      if id == guide.id and not duty.is_over(now) and not planned.has(duty) {
        expect (message?.dropped else []).has(duty)
      }
    }

    for duty in planned {
      if not duty.is_over(now) and not expected.has((guide.id, duty)) {
        expect (message?.added else []).has(duty)
      }
    }
  }
}

test "whatever she does, a guide who has the wrong idea has a message waiting" (seed: u32) {
  var dice = random.new(seed)
  covers: List<Cover> = [:solo(ana), :solo(ben), :relay(ana, ben, 20), :treadmill]
  var saved = Saved { plan: Plan {} }, now = dawn
  var backups = [copy saved, example_backup].list(), expected = List<(GuideId, Duty)>()
  var has_restored = false
  for _ in 0..30 {
    var plan = copy saved.plan
    match dice.below(10) {
      0 | 1 => {
        for guide in real_guides { plan.put_guide(guide) }
        cover = covers[dice.below(4)]
        plan.put_session(run(dice.below(2), :easy, monday + dice.below(3), 50, cover: cover))
        saved.change_plan(plan)
      }
      2 => {
        if dice.below(2) == 0 { plan.remove_session(SessionId(0)) } else { plan.remove_guide(ana) }
        saved.change_plan(plan)
      }
      3 | 4 => {
        waiting = updates(plan, saved.told, now)
        sent = waiting.get(dice.below(2)) else continue
        expected.retain(((id, duty)) => id != sent.guide.id or not sent.dropped.has(duty))
        expected.append(sent.added.map(duty => (sent.guide.id, duty)))
        _ = saved.record_told(briefing_for(plan, sent.guide))
      }
      5 => backups.push(copy saved)
      6 | 7 => {
        restore(edit saved, backups[dice.below(backups.size)])
        has_restored = true
      }
      8 => clear(edit saved, now)
      else => now = Slot { day: now.day + dice.below(4) / 3, start: 0 }
    }

    expect_nobody_misled(saved, expected, now)

    // A guide's notice is waived only for a time that they really expect, and for every such time
    // unless a restore has left it in doubt.
    waived = last_told_in(saved, week_of(monday)).map(it => (it.guide, it.duty))
    expect waived.all(
      ((id, duty)) => id == priya.id or duty.is_over(now) or expected.has((id, duty))
    )
    expect has_restored or expected.all(it => it.1.is_over(now) or waived.has(it))
    expect saved.is_example or saved.told.all(it => it.guide.id != priya.id)
  }
}
