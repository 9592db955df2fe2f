import test_tabs { BrowserTab, css, role, wait }
import ./helpers { focused, go_to, heard, open_calendar, press, text_of }

with test_tabs

fn open_guides() -> BrowserTab {
  tab = open_calendar()
  go_to(tab, "Guides")
  tab
}

test "a card gives a guide's limits, hours and coming runs" {
  expect open_guides().texts(css("article:nth-child(2) dd")) == [
    "Up to 25 km, as fast as 5:45 per km.",
    "Wednesday, 5 pm to 8 pm.",
    "Saturday, 7 am to 12 pm.",
    "Sunday, 7 am to 12 pm.",
    "7 runs, 115.1 km in all.",
  ]
}

test "runs that are over aren't counted as coming up" {
  first_visit = open_calendar()
  first_visit.click("Keep this one")
  first_visit.close()
  wait(24h * 13)
  expect text_of(open_guides(), "article:nth-child(2) dd:last-child") == "6 runs, 101.1 km in all."
}

test "a new guide is checked, read back and then suggested" {
  tab = open_guides()
  tab.click("Add a guide")
  tab.type("Name", " priya")
  tab.click("Save")
  expect tab.is_focused("Name") and text_of(tab, "#note-name").starts_with("Another guide")

  tab.type("Name", "Zoë")
  tab.type("Fastest pace per km", "5:30")
  tab.type("Longest distance in km", "6")
  tab.type("Thursday", "9-7")
  tab.click("Save")
  expect tab.is_focused("Thursday")

  tab.type("Thursday", "6-7pm")
  tab.click("Save")
  expect heard(tab) == "Saved Zoë. Thursday, 6 pm to 7 pm."
  go_to(tab, "Calendar")
  tab.press_in(css(".entry", showing: "Tempo run"), "g")
  expect focused(tab).starts_with("Run with Zoë. Thursday at 6 pm")
}

test "a new guide needs a name, and needn't have any hours" {
  tab = open_guides()
  tab.click("Add a guide")
  tab.type("Name", "   ")
  tab.click("Save")
  expect tab.is_focused("Name") and text_of(tab, "#note-name") == "Give the guide a name."

  tab.type("Name", "Cat")
  tab.type("Fastest pace per km", "5:00")
  tab.type("Longest distance in km", "10")
  tab.click("Save")
  expect heard(tab) == "Saved Cat. No free hours yet."
}

test "lowering a guide's limit names the runs that no longer fit" {
  tab = open_guides()
  tab.click("Edit Marcus")
  tab.type("Longest distance in km", "20")
  tab.click("Save")
  expect heard(tab)
    .ends_with("Sunday, 7 am to 12 pm. The race on May 1: Marcus runs up to 20 km a day, not 21.1.")
}

test "time away takes a guide off those days, outlasts an edit, and can be cleared" {
  tab = open_guides()
  tab.click("Time away for Elena")
  tab.type("First day", "2027-03-14")
  tab.type("Last day, if more than one", "2027-03-13")
  tab.click("Save")
  expect tab.is_visible("Give a first day, and a last day that isn't before it.")

  tab.type("Last day, if more than one", "2027-03-21")
  tab.click("Save")
  expect heard(tab)
    == "Elena is marked as away from Sunday, March 14 to Sunday, March 21. "
      + "Sunday's easy run needs a guide. The easy run on March 21 needs a guide. A message is ready for Elena."

  tab.click("Edit Elena")
  tab.click("Save")
  tab.click("Clear time away from Sunday, March 14 to Sunday, March 21")
  expect tab.count(css(".away")) == 0 and focused(tab) == "Elena"
}

test "removing a guide can be undone" {
  tab = open_guides()
  tab.click("Remove Marcus")
  expect text_of(tab, "article h3") == "Priya | Elena | Tom" and focused(tab) == "Your guides"
  press(tab, "ctrl+z")
  expect tab.is_visible("7 runs, 115.1 km in all.")
  expect heard(tab).starts_with("Undone: “Removed Marcus.”")
  press(tab, "ctrl+shift+z")
  expect heard(tab).starts_with("Redone: “Removed Marcus.”")
}

test "a form can't book a guide that another tab has removed" {
  (editing, other) = (open_calendar(), open_guides())
  press(editing, "enter")
  expect editing.is_visible(role(:dialog))
  other.click("Remove Priya")
  expect not editing.is_visible(role(:dialog))
}

test "a guide's notice is checked, kept, and read back unless it's 0" {
  tab = open_guides()
  tab.click("Edit Marcus")
  for typed in ["169", "1.5", "-1"] {
    tab.type("Notice in hours", typed)
    tab.click("Save")
    expect tab.is_focused("Notice in hours") and text_of(tab, "#note-notice").contains("0 to 168")
  }

  for (typed, ending) in [
    ("24", "Needs 24 hours' notice."),
    ("", "Sunday, 7 am to 12 pm."),
    ("1", "Needs 1 hour's notice."),
    ("0", "Sunday, 7 am to 12 pm."),
    ("168", "Needs 168 hours' notice."),
  ] {
    tab.type("Notice in hours", typed)
    tab.click("Save")
    expect heard(tab).ends_with(ending)
    expect tab.texts(css("article:nth-child(2) dd")).reversed()[1] == ending
    tab.click("Edit Marcus")
    expect tab.value("Notice in hours") == if typed == "0" { "" } else { typed }
  }
}
