import random
import test_tabs { BrowserTab, css, wait }
import ../rules/fixtures { ana, free, run, saturday, six_pm, thursday, tuesday, volunteer }
import ../rules/guide { Guide, GuideId }
import ../rules/session { Session }
import ./helpers {
  add_guide, back_to_week, back_up, book, clear_plan, focused, go_to, heard, mark_sent, messages,
  open_calendar, open_plan, press, restore_backup, text_of,
}

with test_tabs

test "a relay after a cancellation writes to all three guides" {
  tab = open_calendar()
  press(tab, "end up c enter")
  expect heard(tab).ends_with("Messages are ready for Priya, Marcus and Elena.")
  go_to(tab, "Messages")
  expect text_of(tab, "[aria-selected=true]") == "Messages 3 to send"
  expect tab.texts(css("article h3")) == ["To Priya", "To Marcus", "To Elena"]

  tab.type("Sign them as", "Jo & Rex")
  tab.click("Copy Elena's message")
  copied = tab.copied() else ""
  expect copied.contains("Saturday, March 13, 8:44 am to 9:29 am: long run, 7 km at 6:20 per km.")
  expect copied.ends_with("Thank you!\nJo & Rex")

  email = tab.attribute("Email Marcus", "href") else ""
  expect email.starts_with("mailto:marcus@example.com?") and email.ends_with("Jo%20%26%20Rex")
  expect (tab.attribute("Text Priya", "href") else "").starts_with("sms:2025550114?body=Hi%20Priya")
}

test "a change that's taken back needs no message" {
  tab = open_calendar()
  press(tab, "shift+right = shift+left -")
  expect messages(tab).is_empty() and text_of(tab, ".empty").starts_with("There's nothing")
}

test "undoing a change that a guide has been told of writes to them again" {
  tab = open_calendar()
  press(tab, "t")
  expect messages(tab) is [call_off] and call_off.contains("I won't need you")
  mark_sent(tab, "Priya")
  expect heard(tab) == "Priya's message is marked as sent. 0 left."
    and focused(tab) == "Messages to send"
  tab.click("Undo")
  expect messages(tab) is [request] and request.contains("Could you guide me on this run?")
}

test "a message that's marked as sent by mistake can be brought back" {
  tab = open_calendar()
  press(tab, "t")
  written = messages(tab)
  mark_sent(tab, "Priya")
  tab.click("Bring back Priya's message")
  tab.reload()
  expect messages(tab) == written
}

test "a run that ended this morning isn't written about, or counted as coming up" {
  first_visit = open_calendar()
  first_visit.click("Keep this one")
  first_visit.close()

  // It's now 8 pm on the day of the first intervals, which began at 6:30 am.
  wait(24h * 8 + 11h)
  tab = open_calendar()
  press(tab, "=")
  expect heard(tab) == "Now 7.5 km, ending at 7:14 am. The week is now 36.5 km."
  go_to(tab, "Guides")
  expect text_of(tab, "article:first-child dd:last-child") == "11 runs, 72 km in all."
  tab.click("Time away for Priya")
  tab.click("Save")
  expect messages(tab).is_empty()
}

test "a guide who's removed is written to at the name and number that they last had" {
  tab = open_calendar()
  go_to(tab, "Guides")
  tab.click("Edit Priya")
  tab.type("Phone or email", "202 555 0198")
  tab.click("Save")
  mark_sent(tab, "Priya")
  go_to(tab, "Guides")
  tab.click("Edit Priya")
  tab.type("Name", "Pri")
  tab.type("Phone or email", "202 555 0199")
  tab.click("Save")
  tab.click("Remove Pri")
  tab.reload()
  go_to(tab, "Messages")
  expect (tab.attribute(css("article a"), "href") else "").starts_with(
    "sms:2025550199?body=Hi%20Pri%2C"
  )
}

// She backs up her plan, moves Tuesday's intervals to Wednesday and tells Priya, and restores it.
fn restore_after_telling_priya() -> BrowserTab {
  tab = open_calendar()
  tab.click("Keep this one")
  back_up(tab)
  tab.click("Day later")
  mark_sent(tab, "Priya")
  restore_backup(tab)
  tab
}

test "a guide who has heard of a change since the backup is told that it's taken back" {
  tab = restore_after_telling_priya()
  expect heard(tab) == "Restored 38 sessions. A message is ready for Priya."
  expect messages(tab)[0].starts_with(
    "Hi Priya, I've changed the interval session on Wednesday, March 10 at 6:30 am. "
      + "Does this work instead? Tuesday, March 9, 6:30 am"
  )
}

test "a message from before a restore can't be brought back over what's known now" {
  expect not restore_after_telling_priya().is_visible("Bring back Priya's message")
}

test "a message can't be brought back once another tab has written to the same guide" {
  (first, second) = (open_calendar(), open_calendar())
  press(first, "shift+down")
  mark_sent(first, "Priya")
  expect first.is_visible("Bring back Priya's message")
  press(second, "shift+down")
  mark_sent(second, "Priya")
  expect not first.is_visible("Bring back Priya's message")
}

const on_tuesday = run(1, :easy, tuesday, 50, cover: :solo(ana), start: six_pm)
const on_thursday = run(2, :easy, thursday, 50, cover: :solo(ana), start: six_pm)

fn open_with_ana_told(sessions: [Session]) -> BrowserTab {
  tab = open_plan(sessions, [
    volunteer(ana, [tuesday, thursday, saturday].map(it => free(it, 7, 21))),
  ])
  mark_sent(tab, "Ana")
  back_to_week(tab)
  tab
}

test "a run that takes another's day and start is a change to that one" {
  tab = open_with_ana_told([on_tuesday, Session { ..on_thursday, distance: 80 }])
  press(tab, "down down delete up up shift+down shift+down")
  expect messages(tab) == [
    "Hi Ana, I won't need you for the easy run on Tuesday, March 9 at 6 pm after all. "
      + "I've changed the easy run on Thursday, March 11 at 6 pm. Does this work instead? "
      + "Thursday, March 11, 6 pm to 6:30 pm: easy run, 5 km at 6:00 per km. Thank you!",
  ]
}

test "a run that a restore leaves in doubt is given once, and isn't called off" {
  tab = open_with_ana_told([run(1, :long, saturday, 140, cover: :solo(ana))])
  press(tab, "=")
  back_up(tab)
  back_to_week(tab)
  press(tab, "=")
  mark_sent(tab, "Ana")
  restore_backup(tab)
  expect messages(tab) == [
    "Hi Ana, I've changed the long run on Saturday, March 13 at 8 am. Does this work instead? "
      + "Saturday, March 13, 8 am to 9:27 am: long run, 14.5 km at 6:00 per km. Thank you!",
  ]
}

test "a week that's built again calls nothing off" {
  tab = open_with_ana_told([on_thursday])
  press(tab, "b")
  mark_sent(tab, "Ana")
  back_to_week(tab)
  press(tab, "ctrl+z b")
  expect messages(tab) == [
    "Hi Ana, Could you guide me on this run? "
      + "Thursday, March 18, 6 pm to 6:33 pm: easy run, 5.5 km at 6:00 per km. Thank you!",
  ]
}

test "a guide who's entered again is called off before they're asked" {
  tab = open_with_ana_told([on_thursday])
  clear_plan(tab)
  add_guide(tab, "Ana", "")
  back_to_week(tab)
  press(tab, "pagedown down down down n")
  tab.type("Start time", "6 pm")
  tab.type("Distance in km", "5")
  tab.type("Average pace per km", "6:00")
  tab.type("Guide or treadmill", "Ana")
  tab.click("Save")
  expect messages(tab) == [
    "Hi Ana, I won't need you for the easy run on Thursday, March 11 at 6 pm after all. Thank you!",
    "Hi Ana, Could you guide me on this run? "
      + "Thursday, March 11, 6 pm to 6:30 pm: easy run, 5 km at 6:00 per km. Thank you!",
  ]
}

// A message's link, as its label and whom it writes to. It's empty if there's none.
fn link_in(tab: BrowserTab, card: Str) -> Text {
  if tab.count(css("{card} a")) == 0 { return "" }
  address = tab.attribute(css("{card} a"), "href") else "nowhere"
  "{text_of(tab, "{card} a")} {address.cut('?').0}"
}

test "a message's link writes to the first address in the contact, or else to its number" {
  (contact, link) = each(
    ("Ana Diaz <ana@example.com>", "Email Ana mailto:ana@example.com"),
    ("202 555 0114, ana@example.com", "Email Ana mailto:ana@example.com"),
    ("ana@example.com, ben@example.com", "Email Ana mailto:ana@example.com"),
    ("@anadiaz", ""),
    ("", ""),
    ("202 555 0114", "Text Ana sms:2025550114"),
    ("202 555 0114, @anadiaz", "Text Ana sms:2025550114"),
    ("555 0114 555 0115", "Text Ana sms:55501145550115"),
    ("555 0114, 555 0115", ""),
  )

  tab = open_calendar()
  add_guide(tab, "Ana", contact)
  tab.click("Edit Ana")
  expect tab.value("Phone or email") == contact
  tab.click("Cancel")
  back_to_week(tab)
  press(tab, "down down")
  book(tab, "Ana")
  go_to(tab, "Messages")
  expect link_in(tab, "article") == link and tab.is_visible("Copy Ana's message")
}

// Each contact is a few of these, in any order. The second of a pair is its address, as in a link.
const contact_pieces = [
  ("ana@example.com", "ana@example.com"),
  ("Ana Diaz <Ana.Diaz@mail.example.com>", "Ana.Diaz@mail.example.com"),
  (`"Diaz, Ana"<ana_d@example.com>`, "ana_d@example.com"),
  ("(work:o'brien+run@example.com)", "o%27brien%2Brun@example.com"),
  ("mailto:zoë@example.com", "zo%C3%AB@example.com"),
  ("'ana-d@ex-ample.com'.", "ana-d@ex-ample.com"),
  ("\u{202a}ana2@example.com\u{202c}", "ana2@example.com"),
  ("“ana3@example.com”", "ana3@example.com"),
  ("Ana @ home", ""),
  ("@anadiaz", ""),
  ("@ana@example.social", ""),
  ("ana@", ""),
  ("ask her mother", ""),
]

test "however a contact is put together, a link goes to its first address" {
  var dice = random.new(each(0..4))
  drawn = List.filled_by(40, _ => {
    List.filled_by(1 + dice.below(3), _ => contact_pieces[dice.below(contact_pieces.size)])
  })

  guides = List.filled_by(drawn.size, at => Guide {
    ..volunteer(ana, []),
    id: GuideId(100 + at),
    contact: drawn[at]
      .map(it => it.0)
      .join([" ", ",", "; ", " / ", " or ", "\u{a0}"][dice.below(6)]),
  })

  tab = open_plan(
    guides.map(it => run(Int(it.id), :easy, tuesday + Int(it.id), 50, cover: :solo(it.id))),
    guides,
  )
  go_to(tab, "Messages")
  for at, pieces in drawn {
    link =
      pieces.first_where(it => not it.1.is_empty()).map(it => "Email Ana mailto:{it.1}") else ""
    expect link_in(tab, "article:nth-child({at + 1})") == link
  }
}
