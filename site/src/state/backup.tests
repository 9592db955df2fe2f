import test_tabs { BrowserTab, css, open_tab, wait }
import ../rules/fixtures { ana, ben, first_backup, free, run, saturday, six_pm, tuesday, volunteer }
import ../rules/guide { Guide }
import ../views/helpers {
  back_up, carry_backup, choose_backup, choose_file, clear_plan, focused, go_to, heard, mark_sent,
  messages, open_calendar, open_plan, restore_backup, stored_plan, stored_text, text_of,
}

with test_tabs

const now_empty =
  "Your plan is empty. Add your guides here, and then your sessions in the calendar."

const call_off = "Hi Ana, I won't need you for the easy run on Tuesday, March 9 at 6 pm after all."

// Neither guide has been told yet.
fn open_bookings() -> BrowserTab {
  tab = open_plan(
    [
      run(1, :easy, tuesday, 80, cover: :solo(ana), start: six_pm),
      run(2, :long, saturday, 160, cover: :solo(ben)),
    ],
    [
      Guide { ..volunteer(ana, [free(tuesday, 17, 20)]), contact: "202 555 0101" },
      volunteer(ben, [free(saturday, 7, 12)]),
    ],
  )

  go_to(tab, "Messages")
  tab
}

test "a backup is announced, and its file is named for today" {
  tab = open_calendar()
  tab.click("Download a backup")
  expect heard(tab) == "Your backup is being downloaded."
  expect tab.downloads().map(it => it.name) == ["running-plan-2027-03-01.json"]
}

test "clearing the plan calls off a guide who was told, and forgets one who wasn't" {
  tab = open_bookings()
  tab.type("Sign them as", "Jo")
  mark_sent(tab, "Ana")
  tab.click("Clear the plan")
  expect text_of(tab, "dialog").contains("Booked guides will have messages")
  tab.click("Clear it")
  expect heard(tab) == "{now_empty} A message is ready for Ana." and focused(tab) == "Your guides"
  expect tab.count(css("article")) == 0 and not stored_text(tab).contains("Ben")
  expect messages(tab) == ["{call_off} Thank you! Jo"]

  tab.reload()
  expect messages(tab) == ["{call_off} Thank you! Jo"]
  clear_plan(tab)
  expect heard(tab) == "{now_empty} A message is ready for Ana."
  expect messages(tab) == ["{call_off} Thank you! Jo"]
  expect (tab.attribute("Text Ana", "href") else "").starts_with("sms:2025550101?")
}

test "a guide is called off at their latest name and contact" {
  tab = open_bookings()
  mark_sent(tab, "Ana")
  go_to(tab, "Guides")
  tab.click("Edit Ana")
  tab.type("Name", "Anna")
  tab.type("Phone or email", "anna@example.com")
  tab.click("Save")
  clear_plan(tab)
  expect messages(tab)[0].starts_with("Hi Anna,")
  expect (tab.attribute("Email Anna", "href") else "").starts_with("mailto:anna@example.com?")
}

test "a call-off waits until the run would have ended, and then the guide is forgotten" {
  before = open_bookings()
  mark_sent(before, "Ana")
  clear_plan(before)
  before.close()

  // It's 6:47 pm on March 9, and the run would end a minute later.
  wait(24h * 8 + 9h + 47m)
  tab = open_calendar()
  expect messages(tab) == ["{call_off} Thank you!"]
  wait(90s)
  expect messages(tab).is_empty()
  clear_plan(tab)
  expect heard(tab) == now_empty and not stored_text(tab).contains("Ana")
}

test "the example's guides are called off only once she has kept it" {
  (is_kept, ending) = each((false, ""), (true, " Messages are ready for Priya, Marcus and Elena."))
  tab = open_calendar()
  if is_kept { tab.click("Keep this one") }
  tab.click("Clear the plan")
  expect text_of(tab, "dialog").contains("Booked guides will have messages") == is_kept
  tab.click("Clear it")
  expect heard(tab) == now_empty + ending
}

const ask_ana = "Hi Ana, Could you guide me on this run? "
  + "Tuesday, March 9, 6 pm to 6:48 pm: easy run, 8 km at 6:00 per km. Thank you!"

const ask_ben = "Hi Ben, Could you guide me on this run? "
  + "Saturday, March 13, 8 am to 9:36 am: long run, 16 km at 6:00 per km. Thank you!"

// Ana has been told, and then the plan backed up.
fn open_backed_up() -> BrowserTab {
  tab = open_bookings()
  mark_sent(tab, "Ana")
  back_up(tab)
  tab
}

test "a guide whose call-off wasn't sent hears nothing when a backup brings their run back" {
  tab = open_backed_up()
  clear_plan(tab)
  if each(false, true) {
    mark_sent(tab, "Ana")
    tab.click("Bring back Ana's message")
  }

  restore_backup(tab)
  expect messages(tab) == [ask_ben]
}

test "a guide who has been called off is asked again, however the run went" {
  tab = open_backed_up()
  (is_cleared_first, is_cleared_after) = each((true, false), (true, true), (false, true))
  if is_cleared_first {
    clear_plan(tab)
  } else {
    go_to(tab, "Calendar")
    tab.click("Delete")
  }

  expect messages(tab)[0] == "{call_off} Thank you!"
  mark_sent(tab, "Ana")
  if is_cleared_after { clear_plan(tab) }
  expect not stored_text(tab).contains("Ana")

  restore_backup(tab)
  expect heard(tab) == "Restored 2 sessions. Messages are ready for Ana and Ben."
  expect messages(tab) == [ask_ana, ask_ben]

  // She hasn't been asked yet, so there's nothing to call off.
  clear_plan(tab)
  expect heard(tab) == now_empty
}

test "in a browser that has written to nobody, the backup's record stands" {
  laptop = open_backed_up()
  tab = open_tab("/", browser: "phone")
  carry_backup(laptop, tab)
  if each(false, true) { clear_plan(tab) }
  restore_backup(tab)
  expect messages(tab) == [ask_ben]
}

test "a guide who was told after the backup is called off if the restored run goes" {
  tab = open_bookings()
  back_up(tab)
  mark_sent(tab, "Ana")
  restore_backup(tab)
  expect messages(tab) == [ask_ana, ask_ben]
  clear_plan(tab)
  expect messages(tab) == ["{call_off} Thank you!"]
}

test "her own guides' call-offs outlast a restored example, which writes none of its own" {
  visit = open_calendar()
  back_up(visit)
  tab = open_bookings()
  mark_sent(tab, "Ana")
  carry_backup(visit, tab)
  restore_backup(tab)
  if each(true, false) { restore_backup(tab) }
  expect messages(tab).has("{call_off} Thank you!")

  go_to(tab, "Calendar")
  tab.click("Start my own plan")
  expect text_of(tab, "dialog").contains("Booked guides will have messages")
  tab.click("Clear it")
  expect messages(tab) == ["{call_off} Thank you!"]
}

test "restoring the example over a plan of her own writes requests to the example's guides" {
  visit = open_tab("/", browser: "phone")
  back_up(visit)
  (tab, openings) = if each(true, false) {
    (open_bookings(), "Hi Priya | Hi Marcus | Hi Elena")
  } else {
    (open_plan([], []), "")
  }

  carry_backup(visit, tab)
  restore_backup(tab)
  expect messages(tab).map(it => it.cut_text(", Could you guide me").0).join(" | ") == openings
}

test "the question before a restore doesn't say that messages will go, since a call-off stays" {
  tab = open_bookings()
  mark_sent(tab, "Ana")
  go_to(tab, "Calendar")
  tab.click("Delete")
  back_up(tab)
  choose_backup(tab)
  expect text_of(tab, "dialog p")
    == "Its sessions and guides will go, and Undo won't bring them back."
  tab.click("Replace it")
  expect messages(tab) == ["{call_off} Thank you!", ask_ben]
}

test "another program's file is refused with no question, and her plan is as it was" {
  tab = open_bookings()
  before = stored_text(tab)
  choose_file(
    tab,
    each(
      `{"user":"jo","plan":{"name":"Half marathon","weeks":[{"km":20}]}}`,
      `{"plan":{}}`,
      `{"plan":{"sessions":[],"title":"Spring"}}`,
    ),
  )

  expect tab.count(css("dialog")) == 0
  expect heard(tab) == "That file isn't a backup from this page, so nothing has changed."
  expect stored_text(tab) == before
}

test "a backup of an empty plan restores" {
  tab = open_calendar()
  clear_plan(tab)
  back_up(tab)
  restore_backup(tab)
  expect heard(tab) == "Restored 0 sessions."
}

test "a backup from before the page had free time or notice restores" {
  tab = open_calendar()
  choose_file(tab, first_backup)
  tab.click("Replace it")
  expect heard(tab) == "Restored 2 sessions."
  expect stored_plan(tab).sessions.map(it => it.cover) == [:solo(ana), :treadmill]
}
