// The week, with a row for each session. It's an ARIA grid, which is one stop for the Tab key, and
// in which screen readers pass every key on to the page.
import icons { Icon }
import ../rules/session { Session }
import ../state/commands { perform }
import ../state/cursor { Row }
import ../state/store
import ../state/today
import ../words/describe
import ../words/say
import ./timeline { TimeAxis, Timeline }

fn open_row() {
  perform(if cursor.row.session is none { :week(:add) } else { :session(:open) })
}

// On a narrow screen the session's buttons are below the whole week, so a tap goes straight to
// them.
fn reveal_panel() {
  if Window.matches_media("(width < 66rem)") { Window.focus("panel-title") }
}

fn navigate(key: KeyEvent) {
  if key.shift or key.ctrl or key.alt or key.meta { return }

  match key.key {
    "ArrowUp" => cursor.step(-1)
    "ArrowDown" => cursor.step(1)
    "PageUp" => cursor.select_day(cursor.row.day - 7)
    "PageDown" => cursor.select_day(cursor.row.day + 7)
    "Home" => cursor.select(cursor.rows[0])
    "End" => cursor.select(cursor.rows[cursor.rows.size - 1])
    "ArrowLeft" | "ArrowRight" => {}
    else => return
  }

  key.prevent_default()
  if key.key == "ArrowRight" { Window.focus("free-{cursor.row.id()}") } else { cursor.focus() }
}

// The grid itself gets the focus only when the row that had it has gone, and passes it on.
pub view WeekGrid() {
  <div
    class="week"
    role="grid"
    aria-labelledby="week-title"
    aria-describedby="grid-hint"
    on.focus={cursor.focus()}
    on.keydown={navigate(event)}
    on.keydown.enter.prevent={open_row()}
  >
    <div class="day heading" role="row">
      <div role="columnheader">"Day"</div>
      <div role="columnheader">"Session"</div>
      <div role="columnheader"><span class="sr-only">"Free guides"</span><TimeAxis/></div>
    </div>
    for row in cursor.rows key "{row.id()}" { <DayRow row={row}/> }
  </div>
  <p class="hint">
    <span id="grid-hint" class="wide-only">
      "Up and Down choose a session, Shift with an arrow moves it, and question mark lists the keys. "
    </span>
    "The upright band is your run. Each named bar is a guide's free time, outlined if they're on that run."
    if cursor.rows.any(row => not store.current.free_time.busy_on(row.day).is_empty()) {
      " The gray shading is the time when you aren't free."
    }
  </p>
}

view DayRow(row: Row) {
  live is_current = row == cursor.row

  <div
    class="day"
    class.current={@is_current}
    role="row"
    on.focusin={cursor.select(row)}
    on.dblclick={open_row()}
  >
    <div class="date" role="rowheader" tabindex="-1">
      <strong>"{say.day_name(row.day)} "</strong>
      <span>{say.month_and_day(row.day)}</span>
      if row.day == today.now.day { <span class="today">" Today"</span> }
    </div>
    <div
      class="entry"
      role="gridcell"
      id={row.id()}
      on.click={reveal_panel()}
      tabindex={if @is_current { 0 } else { -1 }}
    >
      if row.session is some(run) {
        <SessionSummary run={run}/>
      } else {
        <span class="muted">"Rest day"</span>
      }
    </div>
    <div class="guides" role="gridcell" id="free-{row.id()}" tabindex="-1">
      <span class="sr-only">{describe.who_is_free(store.current, row.day)}</span>
      <Timeline row={row}/>
    </div>
  </div>
}

view SessionSummary(run: Session) {
  live problems = store.open_concerns.filter(it => it.sessions().has(run))

  <div class="summary" class.key={run.kind.is_hard}>
    <div class="title">
      <strong>"{run.kind.title}, {say.distance(run.distance)} "</strong>
      if run.kind.is_hard { <span class="badge primary">"Hard "</span> }
    </div>
    <div class="detail">
      "{say.span(run.start, run.end())}, {describe.cover(store.current, run)}. "
    </div>
    for index, problem in @problems key index {
      <div class="problem">
        <Icon name={icons.triangle_alert}/>"{describe.concern_in_brief(problem)} "
      </div>
    }
  </div>
}
