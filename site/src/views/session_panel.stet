// The session at the cursor, with a button for each key. A phone's screen reader has no keys to
// press.
import ../rules/session { Session }
import ../state/cursor
import ../state/store
import ../words/describe
import ../words/say
import ./keyed_button { KeyedButton }

pub view SessionPanel() {
  <section class="card stack" aria-labelledby="panel-title">
    if cursor.row.session is some(run) {
      <Facts run={run}/>
      <Controls run={run}/>
    } else {
      <hgroup>
        <h3 id="panel-title" tabindex="-1">"Rest day"</h3>
        <p>{say.date(cursor.row.day)}</p>
      </hgroup>
    }
    <button class="back" on.click={cursor.focus()}>"Back to the week"</button>
  </section>
}

view Facts(run: Session) {
  <hgroup class="facts">
    <h3 id="panel-title" tabindex="-1">"{run.kind.title}, {say.distance(run.distance)}"</h3>
    for fact in describe.session_facts(store.current, run) { <p>{fact}</p> }
  </hgroup>
}

view Controls(run: Session) {
  <div class="button-grid">
    <KeyedButton command={:session(:find_guide)} text="Find a guide" class="primary"/>
    <KeyedButton command={:session(:guide_canceled)} text="Guide canceled"/>
    <KeyedButton command={:session(:day_earlier)} text="Day earlier"/>
    <KeyedButton command={:session(:day_later)} text="Day later"/>
    <KeyedButton command={:session(:start_earlier)} text="Start earlier"/>
    <KeyedButton command={:session(:start_later)} text="Start later"/>
    <KeyedButton command={:session(:shorter)} text="Shorter"/>
    <KeyedButton command={:session(:longer)} text="Longer"/>
    <KeyedButton command={:session(:slower)} text="Slower"/>
    <KeyedButton command={:session(:faster)} text="Faster"/>
    <KeyedButton
      command={:session(:switch_place)}
      text={if run.cover == :treadmill { "Go outdoors" } else { "Use treadmill" }}
    />
    <KeyedButton command={:session(:read_out)} text="Read details"/>
    <KeyedButton command={:session(:open)} text="Edit"/>
    <KeyedButton command={:session(:delete)} text="Delete"/>
  </div>
}
