// Page tests start at 9 am on Monday, March 1, 2027, so the example begins in the fixtures' week,
// on March 8, and the cursor starts on the intervals of Tuesday, March 9.
import json
import test_tabs { BrowserTab, css, open_tab, wait }
import ../rules/fixtures { ana, ben, free, monday, run, saturday, volunteer }
import ../rules/free_time { FreeTime }
import ../rules/guide { Guide }
import ../rules/plan { Limits, Plan }
import ../rules/reading { read_saved }
import ../rules/saved { Saved }
import ../rules/session { Session }
import ../words/say

pub const storage_key = "runner-and-guide-weeks"

pub const march_1 = monday - 7

pub fn open_calendar() -> BrowserTab {
  tab = open_tab("/")
  tab.focus(css(".current .entry"))
  tab
}

// She's left on the plan's first session, or on today if that's later.
pub fn open_plan(
  sessions: [Session],
  guides: [Guide],
  free_time: FreeTime = FreeTime {},
  limits: Limits = Limits {},
) -> BrowserTab {
  plan = Plan { sessions: copy sessions, guides: copy guides, free_time, limits }
  tab = open_tab("/")
  tab.store(:local, storage_key, json.encode(Saved { plan }))
  tab.reload()
  tab.focus(css(".current .entry"))
  tab
}

// Saturday's long run is 10.5 km, with Ana for 10 km and then Ben. Neither has been told.
pub fn open_relay() -> BrowserTab {
  guides = [ana, ben].map(id => volunteer(id, [free(saturday, 7, 12)]))
  open_plan([run(1, :long, saturday, 105, cover: :relay(ana, ben, 100))], guides)
}

pub fn stored_text(tab: BrowserTab) -> Text {
  tab.stored(:local, storage_key) else panic("nothing is saved")
}

pub fn stored(tab: BrowserTab) -> Saved {
  read_saved(stored_text(tab)) else panic("the saved plan can't be read")
}

pub fn stored_plan(tab: BrowserTab) -> Plan { stored(tab).plan }

// Presses each of the keys, which have spaces between them.
pub fn press(tab: BrowserTab, keys: Str) {
  for key in keys.split(' ') { tab.press(key) }
}

pub fn text_of(tab: BrowserTab, selector: Str) -> Text { tab.texts(css(selector)).join(" | ") }

pub fn focused(tab: BrowserTab) -> Text { text_of(tab, ":focus") }

// What a screen reader was last told.
pub fn heard(tab: BrowserTab) -> Text {
  wait(200ms)
  text_of(tab, "#spoken")
}

pub fn go_to(tab: BrowserTab, screen: Str) { tab.click(css("[role=tab]", showing: screen)) }

pub fn choose_by_name(tab: BrowserTab, command: Str) {
  press(tab, "ctrl+k")
  tab.type(css("dialog input"), command)
  press(tab, "enter")
}

// `typed` has an entry for each day from Monday on. She's left on the Build-up screen.
pub fn enter_her_hours(tab: BrowserTab, typed: [Str]) {
  go_to(tab, "Build-up")
  tab.click("Change your free hours")
  for weekday in 0..7 { tab.type(say.weekday(weekday), typed.get(weekday) else "") }
  tab.click("Save")
}

pub fn mark_her_away(tab: BrowserTab, first: Str, last: Str = "") {
  go_to(tab, "Build-up")
  tab.click("Mark time away")
  tab.type("First day", first)
  tab.type("Last day, if more than one", last)
  tab.click("Save")
}

pub fn clear_plan(tab: BrowserTab) {
  tab.click("Clear the plan")
  tab.click("Clear it")
}

// The file is kept as plan.json, for the helpers below.
pub fn back_up(tab: BrowserTab) {
  tab.click("Download a backup")
  carry_backup(tab, tab)
}

// Gives one browser the backup that another last downloaded.
pub fn carry_backup(from: BrowserTab, to: BrowserTab) {
  to.add_file("plan.json", "application/json", from.downloads().reversed()[0].body)
}

// She's left at the question.
pub fn choose_backup(tab: BrowserTab) { tab.type(css("input[type=file]"), "plan.json") }

pub fn restore_backup(tab: BrowserTab) {
  choose_backup(tab)
  tab.click("Replace it")
}

pub fn choose_file(tab: BrowserTab, text: Str) {
  tab.add_file("chosen.json", "application/json", text.bytes)
  tab.type(css("input[type=file]"), "chosen.json")
}

pub fn messages(tab: BrowserTab) -> List<Text> {
  go_to(tab, "Messages")
  tab.texts(css(".letter"))
}

pub fn mark_sent(tab: BrowserTab, name: Str) {
  go_to(tab, "Messages")
  tab.click("Mark as sent to {name}")
}

// She's left on the row that the cursor is on.
pub fn back_to_week(tab: BrowserTab) {
  go_to(tab, "Calendar")
  tab.focus(css(".current .entry"))
}

pub fn add_guide(tab: BrowserTab, name: Str, contact: Str) {
  go_to(tab, "Guides")
  tab.click("Add a guide")
  tab.type("Name", name)
  tab.type("Phone or email", contact)
  tab.type("Fastest pace per km", "5:00")
  tab.type("Longest distance in km", "30")
  tab.type("Thursday", "5-8pm")
  tab.click("Save")
}

// Books a guide for the session that the cursor is on.
pub fn book(tab: BrowserTab, name: Str) {
  back_to_week(tab)
  press(tab, "e")
  tab.type("Guide or treadmill", name)
  tab.click("Save")
}
