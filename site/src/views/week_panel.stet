// What needs attention in the week, and the commands for all of it.
import icons { Icon }
import ../state/cursor
import ../state/store
import ../state/week_tools
import ../words/describe
import ./keyed_button { KeyedButton }

pub view WeekPanel() {
  <section class="card stack" aria-labelledby="attention-title">
    <h3 id="attention-title">"Needs attention"</h3>
    if week_tools.problems.is_empty() {
      <p class="all-clear"><Icon name={icons.check}/>"Nothing in this week."</p>
    } else {
      <ul id="problems" role="list">
        for index, problem in week_tools.problems key index {
          <li class="problem">
            <Icon name={icons.triangle_alert}/>
            {describe.concern(store.current, problem, cursor.week)}
          </li>
        }
      </ul>
    }
    <div class="button-grid">
      <KeyedButton command={:week(:fit)} text="Fit all guides"/>
      <KeyedButton command={:week(:find_problem)} text="Next problem"/>
      <KeyedButton command={:week(:read_out)} text="Read the week"/>
      // This begins a row, so that the two ways of copying are side by side.
      <KeyedButton command={:week(:repeat)} text="Repeat week" style.grid-column-start="1"/>
      <KeyedButton command={:week(:build)} text="Build next week"/>
    </div>
  </section>
}
