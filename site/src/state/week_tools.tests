import test_tabs { BrowserTab, css, role }
import ../rules/fixtures {
  ana, away, ben, free, monday, run, saturday, six_pm, sunday, thursday, tuesday, volunteer,
}
import ../rules/free_time { FreeTime }
import ../rules/guide { Guide, Hours }
import ../rules/plan { Limits }
import ../rules/session { Cover, Session }
import ../views/helpers {
  choose_by_name, focused, heard, march_1, messages, open_plan, press, stored_plan, text_of,
}

with test_tabs

const march_8 = monday
const march_15 = march_1 + 14
const march_22 = march_1 + 21

const all_week = List.filled_by(7, weekday => free(march_8 + weekday, 6, 21))

const willing: List<Guide> = [
  volunteer(ana, all_week, longest: 400),
  volunteer(ben, all_week, longest: 400),
]

const usual_week: List<Session> = [
  run(1, :easy, tuesday, 50, cover: :treadmill, start: six_pm),
  run(2, :tempo, thursday, 65, cover: :solo(ana), start: six_pm),
  run(3, :long, saturday, 140, cover: :solo(ben)),
]

fn open_week(sessions: [Session], limits: Limits = Limits {}) -> BrowserTab {
  open_plan(sessions, willing, limits: limits)
}

fn runs_from(tab: BrowserTab, first_day: Int) -> List<Session> {
  stored_plan(tab).sessions_in(first_day / 7)
}

fn distances_from(tab: BrowserTab, first_day: Int) -> List<Int> {
  runs_from(tab, first_day).map(it => Int(it.distance))
}

test "B builds next week with the same guides, and writes to them" {
  tab = open_week(usual_week)
  press(tab, "b")
  expect heard(tab) == "Built up into the week of March 15. The week is now 28 km."
  expect text_of(tab, "#week-title") == "Week of March 15"
    and focused(tab).starts_with("Easy run, 5.5 km")
    and tab.is_visible("Nothing in this week.")
  expect runs_from(tab, march_8) == usual_week

  press(tab, "w")
  expect tab.texts(css(".sentences li")) == [
    "Week of March 15. 28 km in 3 sessions, up 10% on 25.5 km.",
    "Tuesday at 6 pm: easy run, 5.5 km, on the treadmill.",
    "Thursday at 6 pm: tempo run, 7.1 km, with Ana.",
    "Saturday at 8 am: long run, 15.4 km, with Ben.",
  ]

  letters = messages(tab)
  expect letters[0].contains("Thursday, March 18, 6 pm to 6:43 pm: tempo run, 7.1 km")
  expect letters[1].contains("Saturday, March 20, 8 am to 9:33 am: long run, 15.4 km")
}

test "B twice builds two weeks, and one Undo takes back one press" {
  tab = open_week(usual_week)
  press(tab, "b b")
  expect heard(tab).starts_with("Built up into the week of March 22. The week is now 30.7 km.")
  expect distances_from(tab, march_22) == [60, 78, 169]
  built = stored_plan(tab)

  press(tab, "ctrl+z")
  expect distances_from(tab, march_22).is_empty() and distances_from(tab, march_15) == [55, 71, 154]
  expect text_of(tab, "#week-total").starts_with("28 km in 3 sessions")
  press(tab, "ctrl+shift+z")
  expect stored_plan(tab) == built and text_of(tab, "#week-title") == "Week of March 22"
}

test "a built run's growth is rounded down, and stops at her longest run's increase and at 200 km" {
  (long_run, longer) = each((240, 260), (1990, 2000), (2000, 2000))
  tab = open_week([
    run(1, :easy, tuesday, 9, cover: :treadmill),
    run(2, :long, saturday, long_run, cover: :treadmill),
  ])

  press(tab, "b")
  expect distances_from(tab, march_15) == [9, longer]
}

test "a built week's runs grow by her own limits" {
  (limits, expected) = each(
    (Limits { long_run_growth: 0 }, [55, 71, 140]),
    (Limits { weekly_growth: 0 }, [50, 65, 140]),
    (Limits { weekly_growth: 100 }, [100, 130, 160]),
  )

  tab = open_week(usual_week, limits: limits)
  press(tab, "b")
  expect distances_from(tab, march_15) == expected and tab.is_visible("Nothing in this week.")
}

test "in a built week a race keeps its distance, and a run with no guide still needs one" {
  tab = open_week([
    run(1, :easy, tuesday, 80, start: six_pm),
    run(2, :race, sunday, 100, cover: :solo(ana), start: 9 * 60),
  ])

  press(tab, "b")
  expect distances_from(tab, march_15) == [88, 100]
  expect heard(tab).contains("Tuesday's easy run needs a guide.")
}

test "a built relay keeps its handover" {
  tab = open_week([run(1, :long, saturday, 200, cover: :relay(ana, ben, 100))])
  press(tab, "b w")
  expect tab.texts(css(".sentences li"))[1]
    == "Saturday at 8 am: long run, 22 km, with Ana for 10 km, then Ben for 12 km."
}

test "B and R refuse an empty week or a next week that has sessions, and change nothing" {
  key = each("b", "r")
  tab = open_week(usual_week + [run(4, :easy, march_15 + 6, 30, cover: :treadmill)])
  before = stored_plan(tab)
  press(tab, key)
  expect heard(tab) == "Next week already has sessions, so nothing was copied."
  press(tab, "pageup {key}")
  expect heard(tab) == "This week has nothing to copy." and stored_plan(tab) == before
  press(tab, "ctrl+z")
  expect heard(tab) == "There's nothing to undo."
}

test "neither B nor R goes past the end of the calendar" {
  tab = open_week([run(1, :easy, 12_000 * 7 - 1, 50)])
  press(tab, each("b", "r"))
  expect heard(tab) == "The calendar ends there." and stored_plan(tab).sessions.size == 1
}

test "R copies a week's distances as they are" {
  tab = open_week(usual_week)
  press(tab, "r")
  expect heard(tab).starts_with("Copied to the week of March 15.")
  expect distances_from(tab, march_15) == [50, 65, 140]
}

test "building next week has a button, is in the list of keys, and can be found by name" {
  tab = open_week(usual_week)
  press(tab, "?")
  expect tab.has_text(role(:dialog), "Build next week from this one")
  press(tab, "escape")

  choose_by_name(tab, "build")
  expect heard(tab).starts_with("Built up into the week of March 15.")
  tab.click("Build next week")
  expect heard(tab).starts_with("Built up into the week of March 22.")
}

// The long run grows from 10 km to 11, and so ends at 9:06 am.
test "a built run keeps its guide only if it's still within their distance and their hours" {
  (longest, until, cover) =
    each((110, 546, Cover.solo(ana)), (109, 546, Cover.unguided), (110, 545, Cover.unguided))
  guide = volunteer(ana, [Hours { ..free(saturday, 8, 9), to: until }], longest: longest)
  tab = open_plan([run(1, :long, saturday, 100, cover: :solo(ana))], [guide])
  press(tab, "b")
  expect runs_from(tab, march_15).map(it => (Int(it.distance), it.cover)) == [(110, cover)]
  expect heard(tab).contains("Saturday's long run needs a guide.") == (cover == :unguided)
}

test "a built relay loses both guides if the extra distance is too much for the second" {
  relay = run(1, :long, saturday, 200, cover: :relay(ana, ben, 100))
  tab = open_plan([relay], [willing[0], volunteer(ben, all_week, longest: 119)])
  press(tab, "b w")
  expect heard(tab).contains("Saturday at 8 am: long run, 22 km, with no guide yet.")
}

test "a built run that grows into the next is announced, and their guide isn't booked twice" {
  tab = open_week([
    run(1, :easy, saturday, 100, cover: :solo(ana)),
    run(2, :easy, saturday, 50, cover: :solo(ana), start: 9 * 60),
  ])

  press(tab, "b")
  expect runs_from(tab, march_15).map(it => it.cover) == [:solo(ana), :unguided]
  expect heard(tab).contains("Saturday's 8 am easy run overlaps Saturday's 9 am easy run.")
}

test "a run that's built outside her free time keeps its time and its guide, and she's told" {
  (free_time, problem) = each(
    (FreeTime { hours: [free(saturday, 8, 9)] }, "is outside your free hours"),
    (away(FreeTime {}, saturday + 7, saturday + 7), "is on a day that you're away"),
  )

  long_run = run(1, :long, saturday, 100, cover: :solo(ana))
  tab = open_plan([long_run], willing, free_time: free_time)
  press(tab, "b")
  expect heard(tab)
    .starts_with("Built up into the week of March 15. Saturday's long run {problem}.")
  built = runs_from(tab, march_15)[0]
  expect built == Session { ..long_run, id: built.id, day: saturday + 7, distance: 110 }
}

test "a built run loses a guide whose notice it's inside, unless it has begun" {
  (day, start, cover) = each(
    (march_1 + 1, 539, Cover.unguided),
    (march_1 + 1, 540, Cover.solo(ana)),
    (march_1, 540, Cover.solo(ana)),
  )

  last_week = run(1, :long, day - 7, 160, cover: :solo(ana), start: start)
  tab = open_plan([last_week], [Guide { ..willing[0], notice: 24 }])
  press(tab, "pageup b")
  expect runs_from(tab, march_1).map(it => (Int(it.distance), it.cover)) == [(176, cover)]
}
