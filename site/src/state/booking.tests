import random
import test_tabs { BrowserTab, css, role, wait }
import ../rules/fixtures {
  ana, ben, cat, free, run, saturday, six_pm, thursday, tuesday, volunteer, wednesday,
}
import ../rules/days { Minute }
import ../rules/guide { Guide, Notice }
import ../rules/session { Cover, Kind, Session }
import ../views/helpers {
  back_to_week, go_to, heard, march_1, mark_sent, messages, open_plan, press, stored_plan, text_of,
}

with test_tabs

const ana_on_thursday = volunteer(ana, [free(thursday, 18, 20)], longest: 100)
const ben_on_tuesday = volunteer(ben, [free(tuesday, 18, 20)], longest: 60)

test "a run that fitting the week moves twice is announced once, and Undo and Redo quote that" {
  tab = open_plan(
    [run(1, :easy, tuesday, 80, start: six_pm), run(2, :tempo, thursday, 60, start: six_pm)],
    [volunteer(ana, [free(wednesday, 18, 20)], longest: 100), ben_on_tuesday],
  )

  runs = "Tuesday at 6 pm: tempo run, 6 km, with Ben. Wednesday at 6 pm: easy run, 8 km, with Ana."
  effects = "Wednesday's easy run is covered now. Tuesday's tempo run is covered now. "
    + "Messages are ready for Ana and Ben."
  press(tab, "a")
  expect heard(tab) == "{runs} {effects}"
  press(tab, "ctrl+z")
  expect heard(tab)
    == "Undone: “{runs}” Tuesday's easy run needs a guide. Thursday's tempo run needs a guide."
  press(tab, "ctrl+shift+z")
  expect heard(tab) == "Redone: “{runs}” {effects}"
}

test "fitting the week announces a run that makes way twice in the place of its first move" {
  tab = open_plan(
    [
      run(1, :easy, tuesday, 80, start: six_pm),
      run(2, :easy, wednesday, 50, start: six_pm),
      run(3, :easy, thursday, 40, cover: :treadmill, start: six_pm),
    ],
    [ana_on_thursday, ben_on_tuesday],
  )

  press(tab, "a")
  expect heard(tab)
    == "Thursday at 6 pm: easy run, 8 km, with Ana. "
      + "Wednesday at 6 pm: easy run, 4 km, on the treadmill. "
      + "Tuesday at 6 pm: easy run, 5 km, with Ben. "
      + "Thursday's easy run is covered now. Tuesday's easy run is covered now. "
      + "Messages are ready for Ana and Ben."
}

test "fitting the week doesn't announce a run that's swapped away and back again" {
  tab = open_plan(
    [
      run(1, :easy, tuesday, 80, start: six_pm),
      run(2, :easy, thursday, 40, cover: :treadmill),
      run(3, :easy, thursday, 50, start: 12 * 60),
    ],
    [ana_on_thursday, ben_on_tuesday],
  )

  press(tab, "a")
  expect heard(tab)
    == "Thursday at 6 pm: easy run, 8 km, with Ana. "
      + "Tuesday at 6 pm: easy run, 5 km, with Ben. "
      + "Thursday's 6 pm easy run is covered now. Tuesday's easy run is covered now. "
      + "Messages are ready for Ana and Ben."
}

// Five runs are crowded into three days, so that a run is often moved by more than one swap.
test "fitting the week announces just the runs that changed in the saved plan" (seed: u32) {
  set_time_limit(120s)
  var dice = random.new(seed)
  kinds: List<Kind> = [:easy, :easy, :tempo]
  covers: List<Cover> = [:unguided, :unguided, :treadmill, :solo(ana)]
  runs = List.filled_by(5, id => {
    (kind, cover) = (kinds[dice.below(3)], covers[dice.below(4)])
    run(id, kind, tuesday + dice.below(3), 40 + id * 10, cover: cover, start: (15 + id) * 60)
  })

  guides = [ana, ben, cat].map(id => {
    volunteer(id, [free(tuesday + dice.below(3), 18, 20)], longest: 50 + dice.below(6) * 10)
  })

  tab = open_plan(runs, guides)
  before = stored_plan(tab).sessions
  press(tab, "a")
  said = "{heard(tab)} ".split_text(". ").list().filter(it => it.contains("m: ")).map(it => "{it}.")
  after = stored_plan(tab)
  changed = after.sessions.filter(it => not before.has(it))
  expect said.sorted() == changed.map(it => describe.session_in_brief(after, it)).sorted()
}

// Ana's hours end as Ben's begin, and no quarter hour's start puts a handover at exactly 9 am.
fn open_tight_saturday() -> BrowserTab {
  open_plan(
    [Session { ..run(1, :long, saturday, 200), pace: 380 }],
    [
      volunteer(ana, [free(saturday, 7, 9)], longest: 120),
      volunteer(ben, [free(saturday, 9, 12)], longest: 120),
    ],
  )
}

const tight_relay = "Saturday at 8:03 am: long run, 20 km, with Ana for 9 km, then Ben for 11 km."

test "a relay is offered at an odd minute, and each guide is asked for their own hours" {
  tab = open_tight_saturday()
  press(tab, "g")
  expect tab.texts(css(".choice")) == [
    "Relay of Ana and Ben at 8:03 am. {tight_relay}",
    "Run on the treadmill. Saturday at 8 am: long run, 20 km, on the treadmill.",
  ]

  press(tab, "enter")
  letters = messages(tab)
  expect letters[0].contains("Hi Ana,") and letters[0].contains("March 13, 8:03 am to 9 am:")
  expect letters[1].contains("Hi Ben,") and letters[1].contains("March 13, 9 am to 10:10 am:")
}

test "fitting the week takes a relay at an odd minute" {
  tab = open_tight_saturday()
  press(tab, "a")
  expect heard(tab)
    == "{tight_relay} Saturday's long run is covered now. Messages are ready for Ana and Ben."
}

// It's 9 am, and the easy run takes half an hour. She's on it, and the tempo run is below.
fn open_today(easy_start: Minute) -> BrowserTab {
  open_plan(
    [
      run(1, :easy, march_1, 50, cover: :solo(ana), start: easy_start),
      run(2, :tempo, march_1, 60, cover: :solo(ana), start: six_pm),
    ],
    [volunteer(ana, [free(march_1, 7, 21)])],
  )
}

fn covers(tab: BrowserTab) -> List<Cover> { stored_plan(tab).sessions.map(it => it.cover) }

test "a run that has ended keeps a guide who cancels another, or is away" {
  tab = open_today(8 * 60 + 30)
  if each(true, false) {
    press(tab, "down c")
    expect not text_of(tab, ".choice").contains("Monday at 6 pm: tempo run, 6 km, with Ana")
    press(tab, "escape")
  } else {
    go_to(tab, "Guides")
    tab.click("Time away for Ana")
    tab.click("Save")
    go_to(tab, "Calendar")
  }

  expect heard(tab) == "Ana is marked as away on Monday, March 1. Monday's tempo run needs a guide."
  expect covers(tab) == [:solo(ana), :unguided]
  expect text_of(tab, "#problems li") == "Monday's tempo run needs a guide."
  expect text_of(tab, ".entry .problem") == "Needs a guide."
}

test "a guide comes off a run that's under way, and off an ended one that she names" {
  (easy_start, keys) = each((8 * 60 + 45, "down c"), (8 * 60 + 31, "down c"), (8 * 60 + 30, "c"))
  tab = open_today(easy_start)
  press(tab, keys)
  expect covers(tab) == [:unguided, :unguided]
  press(tab, "escape ctrl+z")
  expect covers(tab) == [:solo(ana), :solo(ana)]
}

test "a guide who's away is a problem again if their run is put off, until it ends" {
  tab = open_today(8 * 60 + 30)
  press(tab, "down c escape up shift+right")
  expect heard(tab).starts_with("Now 8:45 am to 9:15 am. Monday's easy run: Ana is away that day.")
  expect tab.count(css("#problems li")) == 2
  wait(16m)
  expect text_of(tab, "#problems li") == "Monday's tempo run needs a guide."
}

const march_2 = march_1 + 1

// It's 9 am on Monday, and Ana is free from 8 am to noon today and tomorrow.
fn open_with_notice(notice: Notice, long: Session) -> BrowserTab {
  guide = volunteer(ana, [free(march_1, 8, 12), free(march_2, 8, 12)], longest: 250)
  open_plan([long], [Guide { ..guide, notice }])
}

test "a guide is offered only from when their notice is up" {
  (notice, times) =
    each((0, "Tuesday at 8 am, Monday at 9:15 am"), (24, "Tuesday at 9 am"), (26, ""))
  tab = open_with_notice(notice, run(1, :long, march_1 + 5, 160))
  press(tab, "g")
  guided = tab.texts(css(".choice span")).filter(it => it.ends_with("with Ana."))
  expect guided.join(", ").replace(": long run, 16 km, with Ana.", "") == times
  press(tab, "escape a")
  expect heard(tab).starts_with(guided.first() else "No guide was found for Saturday's long run.")
}

test "short notice is the last of the reasons that a guide doesn't fit" {
  (distance, start, reason) = each(
    (160, 480, "Ana needs 24 hours' notice."),
    (160, 540, "Ana could."),
    (160, 465, "Ana isn't free for all of it."),
    (260, 480, "Ana runs up to 25 km a day, not 26."),
  )

  tab = open_with_notice(24, run(1, :long, march_2, distance, start: start))
  press(tab, "g")
  tab.click(css("dialog summary"))
  expect text_of(tab, ".reasons li") == reason
}

test "she may book a guide at less than their notice herself, and that's no problem" {
  tab = open_with_notice(24, run(1, :long, march_2, 160))
  press(tab, "e")
  tab.type("Guide or treadmill", "Ana")
  tab.click("Save")
  expect covers(tab) == [:solo(ana)] and tab.is_visible("Nothing in this week.")
  press(tab, "a")
  expect heard(tab) == "No coming run in this week needs a guide."
}

test "a guide who was told of their leg needs no notice to run it with someone else" {
  guides = [(ana, 48), (ben, 0), (cat, 24)].map(((id, notice)) => {
    Guide { ..volunteer(id, [free(march_2, 7, 12)], longest: 120), notice }
  })

  tab = open_plan([run(1, :long, march_2, 200, cover: :relay(ana, ben, 100))], guides)
  (is_told, is_called_off) = each((true, false), (false, false), (true, true))
  if is_told {
    mark_sent(tab, "Ana")
    back_to_week(tab)
  }

  press(tab, "c")
  tab.click(role(:button, "Ben"))
  press(tab, "escape")
  if is_called_off {
    mark_sent(tab, "Ana")
    back_to_week(tab)
  }

  press(tab, "g")
  offered = tab.texts(css(".choice"))
  press(tab, "escape a")
  if is_told and not is_called_off {
    relay = "Tuesday at 8 am: long run, 20 km, with Ana for 10 km, then Cat for 10 km."
    expect offered[0] == "Relay of Ana and Cat. {relay}" and heard(tab).starts_with(relay)
  } else {
    expect offered == ["Run on the treadmill. Tuesday at 8 am: long run, 20 km, on the treadmill."]
    expect heard(tab) == "No guide was found for Tuesday's long run."
  }
}

test "a copy of a week loses a guide whose notice it's inside, unless the run has begun" {
  (day, start, cover) = each(
    (march_2, 480, Cover.unguided),
    (march_2, 539, Cover.unguided),
    (march_2, 540, Cover.solo(ana)),
    (march_1, 541, Cover.unguided),
    (march_1, 540, Cover.solo(ana)),
  )

  tab = open_with_notice(24, run(1, :long, day - 7, 160, cover: :solo(ana), start: start))
  press(tab, "pageup r")
  expect covers(tab) == [:solo(ana), cover]
}

test "a copied relay loses both guides if its second leg is too soon" {
  (handover, is_kept) = each((100, true), (99, false))
  morning = [free(march_2, 7, 12)]
  relay = run(1, :long, march_2 - 7, 200, cover: :relay(ana, ben, handover))
  guides = [volunteer(ana, morning), Guide { ..volunteer(ben, morning), notice: 24 }]
  tab = open_plan([relay], guides)
  press(tab, "pageup r")
  expect covers(tab)[1] == if is_kept { relay.cover } else { :unguided }
}
