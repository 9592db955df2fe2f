// A picture of one day: a lane for each guide who's free, a band across them for the session, and
// shading where she's busy. It adds nothing to the row's text, so screen readers are spared it.
import ../rules/days { minutes_per_day }
import ../rules/guide { Guide }
import ../state/cursor { Row }
import ../state/store
import ../words/say

const tick = 180
const usual_opening = 6 * 60
const usual_closing = 21 * 60
const hue_count = 6

live edges = cursor.rows.flat_map(row => edges_of(row)) + [usual_opening, usual_closing]
live opening = (@edges.min() else 0) / tick * tick
live closing = min((@edges.max() else 0).ceil_div(tick) * tick, minutes_per_day)
live tick_count = (@closing - @opening) / tick

fn edges_of(row: Row) -> List<Int> {
  var found = List<Int>()
  hers = store.current.free_time.hours_on(row.day)
  for hours in hers + store.current.guides.flat_map(it => it.hours_on(row.day)) {
    found.extend([hours.from, hours.to])
  }

  if row.session is some(run) { found.extend([run.start, run.end()]) }
  found
}

fn percent_across(minutes: Int) -> F64 {
  F64(minutes.clamp(@opening, @closing) - @opening) * 100.0 / F64(@closing - @opening)
}

pub fn hue_of(person: Guide) -> Int {
  (store.current.guides.find_where(it => it.id == person.id) else 0) % hue_count
}

pub view TimeAxis() {
  <div class="axis" aria-hidden="true">
    for index in 0..@tick_count { <span>{say.clock(@opening + index * tick)}</span> }
  </div>
}

pub view Timeline(row: Row) {
  <div
    class="timeline"
    aria-hidden="true"
    style.background-size="{percent_across(@opening + tick)}% 100%"
  >
    for index, busy in store.current.free_time.busy_on(row.day)
        if busy.to > @opening and busy.from < @closing
        key index {
      <Bar class="busy" from={busy.from} to={busy.to}>""</Bar>
    }
    for person in store.current.guides {
      free = person.hours_on(row.day)
      if person.is_away(row.day) {
        <div class="lane away">"{person.name} is away"</div>
      } else if not free.is_empty() {
        <div
          class="lane tint-{hue_of(person)}"
          class.booked={row.session?.guides().has(person.id) else false}
        >
          for index, hours in free key index {
            <Bar class="free" from={hours.from} to={hours.to}>{person.name}</Bar>
          }
        </div>
      }
    }
    if row.session is some(run) {
      <Bar class="band" from={run.start} to={run.end()}>""</Bar>
    }
  </div>
}

view Bar(from: Int, to: Int, children: view(), ...span) {
  <span
    style.left="{percent_across(from)}%"
    style.width="{percent_across(to) - percent_across(from)}%"
    ...
  >
    children()
  </span>
}
