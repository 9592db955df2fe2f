import random
import test_tabs { BrowserTab, css, role, wait }
import ../rules/fixtures { ana, free, run, saturday, sunday, thursday, tuesday, volunteer }
import ../state/commands { page_shortcuts, session_shortcuts, week_shortcuts }
import ./helpers { choose_by_name, focused, go_to, heard, open_calendar, open_plan, press, text_of }

with test_tabs

test "moving a session keeps the focus on it, and announces each effect" {
  tab = open_calendar()
  press(tab, "shift+down")
  expect heard(tab)
    == "Intervals moved to Wednesday, March 10. "
      + "Wednesday's interval session: Priya isn't free for all of it. "
      + "No recovery day between Wednesday's interval session and Thursday's tempo run. You want 1. "
      + "A message is ready for Priya."
  expect tab.texts(css(".sentences li")).join(" ") == heard(tab)
  expect focused(tab)
    .ends_with("Priya isn't free for all of it. Too close to another hard session.")

  press(tab, "shift+down shift+down")
  expect focused(tab).starts_with("Intervals")
    and text_of(tab, ".current .date") == "Friday March 12"
}

test "a session that's moved into another week takes her with it" {
  tab = open_calendar()
  press(tab, "end shift+down")
  expect text_of(tab, "#week-title") == "Week of March 15"
    and focused(tab).starts_with("Easy run, 4 km")
  expect heard(tab).ends_with(
    "The week of March 8 is now 32 km. The week is now 41.5 km. A message is ready for Elena."
  )
  press(tab, "ctrl+z")
  expect text_of(tab, "#week-title") == "Week of March 8"
    and focused(tab).starts_with("Easy run, 4 km")
}

test "each key, and its button, makes the change that it names" {
  (key, button, words) = each(
    ("shift+left", "Start earlier", "Now 6:15 am to 6:56 am."),
    ("shift+right", "Start later", "Now 6:45 am to 7:26 am."),
    ("=", "Longer", "Now 7.5 km, ending at 7:14 am. The week is now 36.5 km."),
    ("+", "Longer", "Now 7.5 km, ending at 7:14 am. The week is now 36.5 km."),
    ("-", "Shorter", "Now 6.5 km, ending at 7:08 am. The week is now 35.5 km."),
    ("f", "Faster", "Now 5:40 per km, ending at 7:10 am."),
    ("s", "Slower", "Now 5:50 per km, ending at 7:11 am."),
    ("t", "Use treadmill", "Intervals moved to the treadmill."),
  )
  tab = open_calendar()
  press(tab, key)
  expect heard(tab) == "{words} A message is ready for Priya."
  press(tab, "ctrl+z")
  expect heard(tab).starts_with("Undone. Tuesday at 6:30 am: interval session, 7 km, with Priya.")
  tab.click(button)
  expect heard(tab) == "{words} A message is ready for Priya."
}

test "a run can't be shortened to nothing" {
  tab = open_calendar()
  press(tab, "end - - - - - - - -")
  expect heard(tab) == "It can't be any shorter." and focused(tab).starts_with("Easy run, 0.5 km")
}

test "deleting leaves the focus on that day, and Undo and Redo both work" {
  tab = open_calendar()
  press(tab, "delete")
  expect focused(tab) == "Rest day" and text_of(tab, ".current .date") == "Tuesday March 9"
  press(tab, "delete")
  expect heard(tab) == "There's no session on this day."
  press(tab, "ctrl+z")
  expect focused(tab).starts_with("Intervals")
  press(tab, "ctrl+z")
  expect heard(tab) == "There's nothing to undo."
  press(tab, "ctrl+shift+z")
  expect focused(tab) == "Rest day"
}

test "Redo goes to the session that it changes, wherever she was when she undid it" {
  tab = open_calendar()
  press(tab, "= pagedown pagedown ctrl+z ctrl+shift+z")
  expect heard(tab).starts_with("Redone. Tuesday at 6:30 am: interval session, 7.5 km, with Priya.")
  expect text_of(tab, ".current .date") == "Tuesday March 9"
    and focused(tab).starts_with("Intervals, 7.5 km")
}

fn focused_row(tab: BrowserTab) -> Text { tab.attribute(css(":focus"), "id") else "" }

test "Undo goes to where a change began, and Redo to where it ended" {
  set_time_limit(120s)
  var dice = random.new(each(0..3))
  changes = ["=", "shift+down", "shift+up", "t", "delete"]
  moves = ["up", "down", "pagedown", "pageup"]
  var done = List<(Text, Text)>(), undone = List<(Text, Text)>()
  tab = open_calendar()
  for _ in 0..30 {
    tab.press(moves[dice.below(moves.size)])
    began = focused_row(tab)
    match dice.below(3) {
      0 if done.last() is some((from, _)) => {
        tab.press("ctrl+z")
        expect focused_row(tab) == from
        undone.push(done.remove(done.size - 1))
      }
      1 if undone.last() is some((_, to)) => {
        tab.press("ctrl+shift+z")
        expect focused_row(tab) == to
        done.push(undone.remove(undone.size - 1))
      }
      else => if began.starts_with("session") {
        tab.press(changes[dice.below(changes.size)])
        done.push((began, focused_row(tab)))
        undone.clear()
      }
    }
  }
}

test "Undo doesn't give just the weekday of a session that's in another week" {
  tab = open_calendar()
  go_to(tab, "Guides")
  tab.click("Time away for Priya")
  tab.type("First day", "2027-04-06")
  tab.click("Save")
  press(tab, "ctrl+z")
  expect heard(tab).starts_with("Undone: “Priya is marked as away on Tuesday, April 6.”")
}

test "changes outlast a reload, and Undo can't erase another tab's" {
  (first, second) = (open_calendar(), open_calendar())
  press(first, "=")
  press(second, "= =")
  press(first, "ctrl+z")
  expect heard(first) == "There's nothing to undo."
  first.reload()
  expect text_of(first, "#panel-title") == "Intervals, 8.5 km"
}

test "she's told when another tab's change closes a dialog, and only then" {
  (first, second) = (open_calendar(), open_calendar())
  press(first, each("e", "n", "g", "?", "ctrl+k"))
  expect first.count(css("dialog")) == 1
  press(second, "+")
  expect heard(first)
    == "The plan changed in another tab, so the dialog has closed. Nothing in it was saved."
  expect first.count(css("dialog")) == 0 and focused(first).starts_with("Intervals, 7.5 km")

  press(first, "ctrl+z")
  expect heard(first) == "There's nothing to undo."
  press(second, "+")
  expect heard(first) == "There's nothing to undo."
    and focused(first).starts_with("Intervals, 8 km")
}

test "the list of keys opens, and gives the focus back" {
  tab = open_calendar()
  press(tab, "?")
  expect tab.has_text(role(:dialog), "Move a day earlier")
  press(tab, "t escape")
  expect focused(tab).ends_with("with Priya.")
}

test "she's told when a run is moved into the past" {
  tab = open_calendar()
  for _ in 0..9 { press(tab, "shift+up") }
  expect heard(tab).starts_with("Intervals moved to Sunday, February 28, which is in the past.")
  expect not heard(tab).contains("covered")
}

test "a week that's copied from the palette leaves her on its first session" {
  tab = open_calendar()
  for _ in 0..7 { press(tab, "pagedown") }
  press(tab, "down")
  choose_by_name(tab, "Copy this week into the next")
  expect heard(tab).starts_with("Copied to the week of May 3.")
  expect focused(tab) == "Intervals, 7 km Hard 6:30 am to 7:11 am, with Priya."
  expect text_of(tab, ".current .date") == "Tuesday May 4"
}

// What she hears and where she's left, after a command on Sunday's run. There's a change to undo on
// Tuesday, and one to redo on Thursday.
fn outcome_of(give_command: fn(BrowserTab)) -> List<Text> {
  tab = open_plan(
    [run(1, :easy, tuesday, 50), run(2, :tempo, thursday, 60), run(3, :long, sunday, 100)],
    [volunteer(ana, [free(saturday, 7, 12)])],
  )

  press(tab, "= down down = ctrl+z end")
  give_command(tab)
  outcome = [
    heard(tab),
    text_of(tab, ":focus:not(input), dialog:has(input:focus)"),
    text_of(tab, ".current .date"),
  ]

  tab.close()
  outcome
}

test "each command leaves her in the same place, by its key or by its name" {
  set_time_limit(120s)
  command = each(session_shortcuts + week_shortcuts + page_shortcuts)
  expect outcome_of(tab => choose_by_name(tab, command.label))
    == outcome_of(tab => tab.press(command.keys.replace("plus", "+").replace("mod", "ctrl")))
}

test "whatever another tab does to her session, the focus stays on her row" {
  (editing, other) = (open_calendar(), open_calendar())
  press(editing, each("left", "e"))
  press(other, each("=", "delete", "shift+down shift+down", "shift+up shift+up"))
  wait(200ms)
  expect editing.is_focused(css(".current .entry"))
}
