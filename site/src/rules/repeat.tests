import ./days { week_of }
import ./fixtures { ana, dawn_of, free, monday, run, saturday, tuesday, volunteer }

test "a copy never takes the id of a run that's in the plan" {
  plan = Plan { sessions: [run(1, :easy, tuesday, 50), run(2, :long, saturday, 140)] }
  next = repeated(plan, week_of(monday), 1, dawn_of(monday))
  expect next.sessions
    == plan.sessions + [run(3, :easy, tuesday + 7, 50), run(4, :long, saturday + 7, 140)]
}

test "a guide who can't do both of a day's copies keeps the earlier" {
  plan = Plan {
    sessions: [
      run(1, :easy, tuesday, 60, cover: :solo(ana)),
      run(2, :tempo, tuesday, 60, cover: :solo(ana), start: 18 * 60),
    ],
    guides: [volunteer(ana, [free(tuesday, 6, 21)], longest: 100)],
  }

  next = repeated(plan, week_of(monday), 3, dawn_of(monday))
  expect next.sessions[2..].map(it => it.cover) == [:solo(ana), :unguided]
}
