import test_tabs { role }
import ./helpers { focused, heard, open_calendar, open_relay, press, stored_plan, text_of }

with test_tabs

test "a new session gets the focus, and its effects are announced" {
  tab = open_calendar()
  press(tab, "n")
  tab.type(role(:field, "Day"), "Friday, March 12")
  tab.type("Start time", "12:15pm")
  tab.type("Distance in km", "8,5")
  tab.type("Guide or treadmill", "Tom")
  tab.click("Save")
  expect heard(tab)
    == "Saved. Friday at 12:15 pm: easy run, 8.5 km, with Tom. "
      + "Friday's easy run: Tom runs up to 8 km a day, not 8.5. The week is now 44.5 km. "
      + "A message is ready for Tom."
  expect focused(tab).starts_with("Easy run, 8.5 km")
  expect text_of(tab, ".current .date") == "Friday March 12"
}

test "a mistake takes the focus to its field, and keeps the rest" {
  tab = open_calendar()
  press(tab, "enter")
  tab.type("Distance in km", "8")
  tab.type("Fastest pace per km", "6:00")
  tab.click("Save")
  expect tab.is_focused("Fastest pace per km")
  expect tab.attribute("Fastest pace per km", "aria-invalid") == "true"
  expect text_of(tab, "#note-surge") == "The fastest pace can't be slower than the average."

  tab.type("Fastest pace per km", "")
  press(tab, "enter")
  expect focused(tab) == "Intervals, 8 km Hard 6:30 am to 7:16 am, with Priya."
  expect text_of(tab, "#week-total") == "37 km in 5 sessions, the first week."
}

test "a form that's left half filled changes nothing, and starts afresh" {
  tab = open_calendar()
  press(tab, "enter")
  tab.type("Distance in km", "30")
  press(tab, "escape")
  expect focused(tab).starts_with("Intervals, 7 km")
  press(tab, "up enter")
  expect tab.is_visible(role(:dialog, "Add a session")) and tab.value("Distance in km") == "5"
}

test "the form refuses a distance that ends at a relay's handover" {
  tab = open_relay()
  before = stored_plan(tab)
  press(tab, "e")
  tab.type("Distance in km", "10")
  tab.click("Save")
  expect tab.is_visible(role(:dialog, "Edit the session")) and tab.is_focused("Distance in km")
  expect text_of(tab, "#note-distance")
    == "That ends before the relay's handover. Go further, or choose one guide."
  tab.click("Cancel")
  expect stored_plan(tab) == before
}
