// The main screen, which shows one week.
import icons { Icon }
import ../state/cursor
import ../state/store
import ../state/today
import ../words/describe
import ../words/say
import ./week_grid { WeekGrid }

pub view Calendar() {
  <div class="calendar">
    <header>
      <hgroup>
        <h2 id="week-title">{say.capitalized(say.week(cursor.week))}</h2>
        <p id="week-total">{describe.week_total(store.current, cursor.week)}</p>
      </hgroup>
      <div class="row">
        <button
          class="icon"
          aria-label="Previous week"
          on.click={cursor.select_day(cursor.row.day - 7)}
        >
          <Icon name={icons.chevron_left}/>
        </button>
        <button on.click={cursor.select_day(today.now.day)}>"Today"</button>
        <button
          class="icon"
          aria-label="Next week"
          on.click={cursor.select_day(cursor.row.day + 7)}
        >
          <Icon name={icons.chevron_right}/>
        </button>
      </div>
    </header>
    <WeekGrid/>
  </div>
}
