// The main screen, which shows one week.
import icons { Icon }
import widgets/shortcuts
import ../state/commands { calendar_shortcuts, perform }
import ../state/cursor
import ../state/store
import ../state/week_tools
import ../words/describe
import ../words/say
import ./session_panel { SessionPanel }
import ./timely_button { TimelyButton }
import ./week_grid { WeekGrid }
import ./week_panel { WeekPanel }

// Single keys work only while the focus is in here, so a stray one elsewhere changes nothing.
pub view Calendar() {
  var listener = shortcuts.Listener()

  <div
    class="calendar"
    on.keydown={if @listener.press(event, calendar_shortcuts) is some(command) { perform(command) }}
  >
    <div class="stack">
      <WeekHeader/>
      <WeekGrid/>
    </div>
    <div class="stack">
      <SessionPanel/>
      <WeekPanel/>
    </div>
  </div>
}

view WeekHeader() {
  <header class="screen-header">
    <hgroup>
      <h2 id="week-title">{say.capitalized(say.week(cursor.week))}</h2>
      <p id="week-total">{describe.week_total(store.current, cursor.week)}</p>
    </hgroup>
    <div class="row">
      <button
        class="icon"
        aria-label="Previous week"
        on.click={week_tools.turn_to(cursor.row.day - 7)}
      >
        <Icon name={icons.chevron_left}/>
      </button>
      <TimelyButton on.press={week_tools.turn_to_today()}>"Today"</TimelyButton>
      <button class="icon" aria-label="Next week" on.click={week_tools.turn_to(cursor.row.day + 7)}>
        <Icon name={icons.chevron_right}/>
      </button>
      <button on.click={perform(:week(:add))}><Icon name={icons.plus}/>"Add session"</button>
    </div>
  </header>
}
