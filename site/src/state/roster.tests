import test_tabs { BrowserTab, css }
import ../views/helpers {
  add_guide, back_up, book, clear_plan, go_to, heard, mark_sent, messages, open_calendar, press,
  restore_backup, text_of,
}

with test_tabs

fn edit_guide(tab: BrowserTab, was: Str, name: Str, contact: Str) {
  go_to(tab, "Guides")
  tab.click("Edit {was}")
  tab.type("Name", name)
  tab.type("Phone or email", contact)
  tab.click("Save")
}

test "a guide who takes an example guide's place is asked, and is called off by a restore" {
  tab = open_calendar()
  back_up(tab)
  if each(true, false) { tab.click("Keep this one") }
  edit_guide(tab, "Priya", "Ana", "202 555 0101")
  expect heard(tab).ends_with("A message is ready for Ana.")
  expect messages(tab) is [request]
    and request.starts_with("Hi Ana, Could you guide me on these 12 runs?")

  mark_sent(tab, "Ana")
  restore_backup(tab)
  expect messages(tab) is [call_off] and call_off.count("I won't need you") == 12
  expect (tab.attribute("Text Ana", "href") else "").starts_with("sms:2025550101?")
}

test "a guide whom she adds to the example is called off when she clears it" {
  tab = open_calendar()
  press(tab, "down down")
  add_guide(tab, "Ana", "202 555 0101")
  book(tab, "Ana")
  mark_sent(tab, "Ana")
  tab.click("Clear the plan")
  question = text_of(tab, "dialog")
  tab.click("Clear it")
  expect messages(tab) == [
    "Hi Ana, I won't need you for the tempo run on Thursday, March 11 at 6 pm after all. Thank you!",
  ]
  expect question.contains("Booked guides will have messages")
}
