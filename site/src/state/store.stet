// Her plan, which is saved in the browser.
import json { Json }
import storage
import ../rules/concerns { concerns_of }
import ../rules/days { week_of }
import ../rules/example { example_plan }
import ../rules/plan { Plan }
import ./today

data Saved { plan: Plan, is_example: Bool = false }
Saved is Json

live slot = storage.slot("runner-and-guide-weeks", first_visit())

pub live current = @slot.value.plan
live all_concerns = concerns_of(@current)
pub live open_concerns = @all_concerns.filter(it => not it.is_over(today.now.day))

// The example begins next Monday, so that none of it is in the past.
fn first_visit() -> Saved {
  Saved { plan: example_plan(week_of(today.now.day) + 1), is_example: true }
}
