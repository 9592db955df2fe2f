import test_tabs
import ../rules/fixtures { ana, free, run, six_pm, tuesday, volunteer }
import ../views/helpers {
  back_to_week, heard, mark_sent, messages, open_plan, open_relay, press, stored_plan,
}

with test_tabs

const on_treadmill = run(1, :easy, tuesday, 50, cover: :treadmill)

test "a key that would take a run past its bounds is refused, and leaves nothing to undo" {
  (session, key, refusal) = each(
    (Session { ..on_treadmill, start: 1425 }, "shift+right", "That would start it on another day."),
    (Session { ..on_treadmill, start: 0 }, "shift+left", "That would start it on another day."),
    (Session { ..on_treadmill, distance: 2000 }, "+", "It can't be any longer."),
    (Session { ..on_treadmill, pace: 120 }, "f", "It can't be any faster."),
    (Session { ..on_treadmill, pace: 1200 }, "s", "It can't be any slower."),
  )

  tab = open_plan([session], [])
  press(tab, key)
  expect heard(tab) == refusal
  press(tab, "ctrl+z")
  expect heard(tab) == "There's nothing to undo."
}

test "a relay that's shortened to its handover calls off its second guide" {
  tab = open_relay()
  for name in ["Ana", "Ben"] { mark_sent(tab, name) }
  back_to_week(tab)
  press(tab, "-")
  expect heard(tab)
    == "Now 10 km with Ana alone, ending at 9 am. The week is now 10 km. "
      + "Messages are ready for Ana and Ben."
  expect messages(tab)[1]
    == "Hi Ben, I won't need you for the long run on Saturday, March 13 at 9 am after all. Thank you!"
}

test "a run that goes to the treadmill and back outdoors doesn't get its guide back" {
  tab = open_plan(
    [run(1, :easy, tuesday, 50, cover: :solo(ana), start: six_pm)],
    [volunteer(ana, [free(tuesday, 17, 20)])],
  )

  mark_sent(tab, "Ana")
  back_to_week(tab)
  press(tab, "t t")
  expect heard(tab) == "Easy run moved outdoors. Tuesday's easy run needs a guide."
  expect stored_plan(tab).sessions[0].cover == :unguided
  expect messages(tab) == [
    "Hi Ana, I won't need you for the easy run on Tuesday, March 9 at 6 pm after all. Thank you!",
  ]
}
