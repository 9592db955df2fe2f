import random
import test_tabs { BrowserTab, css }
import ../rules/days { Slot }
import ../rules/duty { Duty, briefing_for }
import ../rules/example { example_plan }
import ../rules/guide { Guide }
import ../rules/outbox { updates }
import ../views/helpers {
  add_guide, back_up, book, clear_plan, go_to, heard, march_1, mark_sent, messages, open_calendar,
  press, restore_backup, stored, text_of,
}

with test_tabs

fn edit_guide(tab: BrowserTab, was: Str, name: Str, contact: Str) {
  go_to(tab, "Guides")
  tab.click("Edit {was}")
  tab.type("Name", name)
  tab.type("Phone or email", contact)
  tab.click("Save")
}

test "a guide who takes an example guide's place is asked, and is called off by a restore" {
  tab = open_calendar()
  back_up(tab)
  if each(true, false) { tab.click("Keep this one") }
  edit_guide(tab, "Priya", "Ana", "202 555 0101")
  expect heard(tab).ends_with("A message is ready for Ana.")
  expect messages(tab) is [request]
    and request.starts_with("Hi Ana, Could you guide me on these 12 runs?")

  mark_sent(tab, "Ana")
  restore_backup(tab)
  expect messages(tab) is [call_off] and call_off.count("I won't need you") == 12
  expect (tab.attribute("Text Ana", "href") else "").starts_with("sms:2025550101?")
}

test "a guide whom she adds to the example is called off when she clears it" {
  tab = open_calendar()
  press(tab, "down down")
  add_guide(tab, "Ana", "202 555 0101")
  book(tab, "Ana")
  mark_sent(tab, "Ana")
  tab.click("Clear the plan")
  question = text_of(tab, "dialog")
  tab.click("Clear it")
  expect messages(tab) == [
    "Hi Ana, I won't need you for the tempo run on Thursday, March 11 at 6 pm after all. Thank you!",
  ]
  expect question.contains("Booked guides will have messages")
}

test "a new name or contact makes an example guide her own, and other edits don't" {
  (name, contact, openings) = each(
    ("Ana", "202 555 0114", "Hi Ana, Could you guide me on these 12 runs"),
    ("Priya", "202 555 0101", "Hi Priya, Could you guide me on these 12 runs"),
    ("Priya", "202 555 0114", ""),
  )

  tab = open_calendar()
  go_to(tab, "Guides")
  tab.click("Edit Priya")
  tab.type("Notice in hours", "2")
  tab.click("Save")
  edit_guide(tab, "Priya", name, contact)
  expect text_of(tab, "article:first-child dd:last-child") == "12 runs, 79 km in all."
  expect messages(tab).map(it => it.cut('?').0).join(" | ") == openings
}

test "replacing an example guide can be undone, and she keeps her place on their card" {
  tab = open_calendar()
  if each(true, false) { tab.click("Keep this one") }
  edit_guide(tab, "Priya", "Ana", "202 555 0101")
  expect tab.is_focused("Edit Ana")
  press(tab, "ctrl+z")
  expect tab.is_focused("Edit Priya") and messages(tab).is_empty()

  press(tab, "ctrl+shift+z")
  mark_sent(tab, "Ana")
  press(tab, "ctrl+z")
  edit_guide(tab, "Priya", "Ben", "202 555 0102")
  expect messages(tab) is [call_off, request]
    and call_off.starts_with("Hi Ana,")
    and call_off.count("I won't need you") == 12
    and request.starts_with("Hi Ben, Could you guide me on these 12 runs?")
}

test "a replaced guide gets no message when their successor goes" {
  tab = open_calendar()
  tab.click("Keep this one")
  edit_guide(tab, "Priya", "Ana", "202 555 0101")
  tab.reload()
  go_to(tab, "Guides")
  tab.click("Remove Ana")
  expect messages(tab).is_empty()
  clear_plan(tab)
  expect heard(tab).ends_with("Messages are ready for Marcus and Elena.")
}

test "a guide who's already her own is the same person after an edit" {
  tab = open_calendar()
  edit_guide(tab, "Priya", "Ana", "202 555 0101")
  mark_sent(tab, "Ana")
  edit_guide(tab, "Ana", "Anna", "anna@example.com")
  expect messages(tab).is_empty()
}

// The model knows a person by their name and contact, and not by any id.
fn who(guide: Guide) -> Text { "{guide.name}, {guide.contact}" }

const made_up = example_plan(0).guides.map(who)
const this_morning = Slot { day: march_1, start: 540 }

// `expected` is what her own guides really think, which only a message that's sent can change.
fn expect_nobody_misled(tab: BrowserTab, expected: [(Text, Duty)]) {
  saved = stored(tab)
  waiting = updates(saved.plan, saved.told, this_morning)
  planned = saved.plan.guides
    .filter(it => not made_up.has(who(it)))
    .flat_map(guide => briefing_for(saved.plan, guide).duties.map(duty => (who(guide), duty)))

  for (person, duty) in planned {
    expect expected.has((person, duty))
      or waiting.any(it => who(it.guide) == person and it.added.has(duty))
  }

  for (person, duty) in expected {
    expect planned.has((person, duty))
      or waiting.any(it => who(it.guide) == person and it.dropped.has(duty))
  }
}

test "however the example becomes her plan, her own guides know only what they're sent" {
  set_time_limit(120s)
  var dice = random.new(each(0..12)), expected = List<(Text, Duty)>()
  tab = open_calendar()
  press(tab, "= -")
  back_up(tab)
  for step in 0..12 {
    saved = stored(tab)
    match dice.below(12) {
      0..=2 => {
        was = saved.plan.guides.filter(it => made_up.has(who(it))).get(dice.below(2)) else continue
        if dice.below(2) == 0 {
          edit_guide(tab, was.name, "Guide {step}", was.contact)
        } else {
          edit_guide(tab, was.name, was.name, "202 555 02{step}")
        }

        after = stored(tab)
        expect updates(after.plan, after.told, this_morning).all(it => who(it.guide) != who(was))
      }
      3 if not saved.plan.sessions.is_empty() => {
        add_guide(tab, "Guide {step}", "")
        book(tab, "Guide {step}")
      }
      4..=6 => {
        at = dice.below(2)
        sent = updates(saved.plan, saved.told, this_morning).get(at) else continue
        go_to(tab, "Messages")
        tab.click(css("article:nth-child({at + 1}) button:last-child"))
        person = who(sent.guide)
        expected.retain(((other, duty)) => other != person or not sent.dropped.has(duty))
        if not made_up.has(person) { expected.append(sent.added.map(duty => (person, duty))) }
      }
      7 => tab.click(["Undo", "Undo", "Redo"][dice.below(3)])
      8 if saved.is_example => {
        go_to(tab, "Calendar")
        tab.click("Keep this one")
      }
      9 => back_up(tab)
      10 => restore_backup(tab)
      else => if step > 6 { clear_plan(tab) }
    }

    expect_nobody_misled(tab, expected)
  }
}
