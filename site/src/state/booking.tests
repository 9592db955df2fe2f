import test_tabs
import ../rules/fixtures { ana, ben, free, run, thursday, tuesday, volunteer, wednesday }
import ../views/helpers { heard, open_plan, press }

with test_tabs

const six_pm = 18 * 60
const ana_on_thursday = volunteer(ana, [free(thursday, 18, 20)], longest: 100)
const ben_on_tuesday = volunteer(ben, [free(tuesday, 18, 20)], longest: 60)

test "a run that's moved twice is announced once, and Undo and Redo quote that" {
  tab = open_plan(
    [run(1, :easy, tuesday, 80, start: six_pm), run(2, :tempo, thursday, 60, start: six_pm)],
    [volunteer(ana, [free(wednesday, 18, 20)], longest: 100), ben_on_tuesday],
  )

  runs = "Tuesday at 6 pm: tempo run, 6 km, with Ben. Wednesday at 6 pm: easy run, 8 km, with Ana."
  effects = "Wednesday's easy run is covered now. Tuesday's tempo run is covered now. "
    + "Messages are ready for Ana and Ben."
  press(tab, "a")
  expect heard(tab) == "{runs} {effects}"
  press(tab, "ctrl+z")
  expect heard(tab)
    == "Undone: “{runs}” Tuesday's easy run needs a guide. Thursday's tempo run needs a guide."
  press(tab, "ctrl+shift+z")
  expect heard(tab) == "Redone: “{runs}” {effects}"
}

test "a run that makes way twice is announced in the place of its first move" {
  tab = open_plan(
    [
      run(1, :easy, tuesday, 80, start: six_pm),
      run(2, :easy, wednesday, 50, start: six_pm),
      run(3, :easy, thursday, 40, cover: :treadmill, start: six_pm),
    ],
    [ana_on_thursday, ben_on_tuesday],
  )

  press(tab, "a")
  expect heard(tab)
    == "Thursday at 6 pm: easy run, 8 km, with Ana. "
      + "Wednesday at 6 pm: easy run, 4 km, on the treadmill. "
      + "Tuesday at 6 pm: easy run, 5 km, with Ben. "
      + "Thursday's easy run is covered now. Tuesday's easy run is covered now. "
      + "Messages are ready for Ana and Ben."
}

test "a run that's swapped away and back again isn't announced" {
  tab = open_plan(
    [
      run(1, :easy, tuesday, 80, start: six_pm),
      run(2, :easy, thursday, 40, cover: :treadmill),
      run(3, :easy, thursday, 50, start: 12 * 60),
    ],
    [ana_on_thursday, ben_on_tuesday],
  )

  press(tab, "a")
  expect heard(tab)
    == "Thursday at 6 pm: easy run, 8 km, with Ana. "
      + "Tuesday at 6 pm: easy run, 5 km, with Ben. "
      + "Thursday's easy run is covered now. Tuesday's easy run is covered now. "
      + "Messages are ready for Ana and Ben."
}
