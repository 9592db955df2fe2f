// What surrounds the screens: a welcome, any trouble with storage, and the backup controls.
import uploads { FileButton }
import ../state/backup
import ../state/cursor { Row }
import ../state/store
import ../state/today
import ../state/voice
import ./timely_button { TimelyButton }

fn try_a_long_run() {
  run = store.current.sessions.first_where(
    it => it.kind == :long and not it.guides().is_empty() and not it.has_begun(today.now)
  ) else return voice.tell("There's no guided long run to come.")

  cursor.select(Row.of(run))
  cursor.focus()
  voice.tell(
    "Press C if your guide cancels. Shift with Up moves this run a day earlier, and Plus stretches it."
  )
}

fn dismiss() {
  store.adopt_example()
  cursor.focus()
}

pub view Welcome() {
  if not store.everything.is_example { return }
  <section class="welcome" aria-label="Welcome">
    <p>
      <strong>"Plan your runs around your guides, by keyboard and screen reader. "</strong>
      "This plan is an example."
    </p>
    <div class="row">
      <TimelyButton class="wide-only" on.press={try_a_long_run()}>
        "Try it on a long run"
      </TimelyButton>
      <button on.click={backup.start_afresh()}>"Start my own plan"</button>
      <button on.click={dismiss()}>"Keep this one"</button>
    </div>
  </section>
}

pub view StorageTrouble() {
  if store.is_unreadable {
    <p class="alert danger" role="alert">
      "Your saved plan couldn't be read, so this is the example. You can restore a backup at the foot of the page."
    </p>
  }
}

pub view BackupControls() {
  <footer>
    <h2>"Your plan is kept only in this browser"</h2>
    <div class="row">
      <TimelyButton on.press={backup.download()}>"Download a backup"</TimelyButton>
      <button on.click={backup.start_afresh()}>"Clear the plan"</button>
      <FileButton
        accept=".json"
        multiple={false}
        on.files={for file in value { backup.restore(file) }}
      >
        "Restore a backup"
      </FileButton>
    </div>
  </footer>
}
