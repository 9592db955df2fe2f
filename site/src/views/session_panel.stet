// The session at the cursor, with a button for each key. A phone's screen reader has no keys to
// press.
import widgets/shortcuts { KeyCaps }
import ../rules/session { Session }
import ../state/commands { SessionCommand, perform }
import ../state/cursor
import ../state/store
import ../words/describe
import ../words/say

pub view SessionPanel() {
  <section class="card stack" aria-labelledby="panel-title">
    if cursor.row.session is some(run) {
      <Facts run={run}/>
      <Controls run={run}/>
    } else {
      <hgroup>
        <h3 id="panel-title" tabindex="-1">"Rest day"</h3>
        <p>{say.date(cursor.row.day)}</p>
      </hgroup>
    }
  </section>
}

view Facts(run: Session) {
  <hgroup class="facts">
    <h3 id="panel-title" tabindex="-1">"{run.kind.title}, {say.distance(run.distance)}"</h3>
    <p>"{say.day_name(run.day)}, {say.span(run.start, run.end())}"</p>
    <p>{describe.effort(run)}</p>
    <p>
      {say.capitalized(describe.cover(store.current, run))}
      if run.cover != :treadmill and not run.meeting_place.is_empty() {
        ", from {run.meeting_place}"
      }
    </p>
  </hgroup>
}

view Controls(run: Session) {
  <div class="controls">
    <Control command={:find_guide} text="Find a guide" class="primary"/>
    <Control command={:guide_canceled} text="Guide canceled"/>
    <Control command={:day_earlier} text="Day earlier"/>
    <Control command={:day_later} text="Day later"/>
    <Control command={:start_earlier} text="Start earlier"/>
    <Control command={:start_later} text="Start later"/>
    <Control command={:shorter} text="Shorter"/>
    <Control command={:longer} text="Longer"/>
    <Control command={:slower} text="Slower"/>
    <Control command={:faster} text="Faster"/>
    <Control
      command={:switch_place}
      text={if run.cover == :treadmill { "Go outdoors" } else { "Use treadmill" }}
    />
    <Control command={:open} text="Edit"/>
    <Control command={:delete} text="Delete"/>
  </div>
}

view Control(command: SessionCommand, text: Str, ...button) {
  <button class="keyed" on.click={perform(:session(command))} ...>
    {text}
    <span class="wide-only" aria-hidden="true"><KeyCaps keys={command.keys}/></span>
  </button>
}
