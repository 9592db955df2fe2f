// Everything that a key can do. The keys, the buttons, the palette and the help sheet all come from
// these tables, so they can't disagree.
import widgets/shortcuts
import ../rules/session { Session, SessionId }
import ../words/describe
import ../words/session_draft { new_session }
import ./booking
import ./cursor
import ./dialogs
import ./schedule
import ./screens
import ./store
import ./today
import ./voice
import ./week_tools

pub table SessionCommand | label: Str                              | keys: Str {
  find_guide             | "Find a guide, a relay or a swap"       | "g"
  guide_canceled         | "My guide canceled"                     | "c"
  read_out               | "Read the session's details"            | "d"
  open                   | "Edit the session"                      | "e"
  day_earlier            | "Move a day earlier"                    | "shift+up"
  day_later              | "Move a day later"                      | "shift+down"
  start_earlier          | "Start 15 minutes earlier"              | "shift+left"
  start_later            | "Start 15 minutes later"                | "shift+right"
  shorter                | "Make it 0.5 km shorter"                | "-"
  longer                 | "Make it 0.5 km longer"                 | "plus"
  slower                 | "Run 5 seconds per km slower"           | "s"
  faster                 | "Run 5 seconds per km faster"           | "f"
  switch_place           | "Switch between treadmill and outdoors" | "t"
  delete                 | "Delete the session"                    | "delete"
}

pub table WeekCommand | label: Str                           | keys: Str {
  add                 | "Add a session"                      | "n"
  fit                 | "Find guides for all of this week"   | "a"
  find_problem        | "Go to the next week with a problem" | "p"
  read_out            | "Read the whole week"                | "w"
  repeat              | "Copy this week into the next"       | "r"
  build               | "Build next week from this one"      | "b"
}

pub table PageCommand | label: Str               | keys: Str {
  undo                | "Undo"                   | "mod+z"
  redo                | "Redo"                   | "mod+shift+z"
  palette             | "Find a command by name" | "mod+k"
  help                | "List the keys"          | "?"
}

pub type Command = session(SessionCommand) | week(WeekCommand) | page(PageCommand)
pub type Shortcut = shortcuts.Command<Command>

pub fn Command.keys(self) -> Text {
  match self {
    :session(command) => command.keys
    :week(command) => command.keys
    :page(command) => command.keys
  }
}

pub const session_shortcuts: List<Shortcut> =
  SessionCommand.all.map(it => shortcut(:session(it), it.label, it.keys))

pub const week_shortcuts: List<Shortcut> =
  WeekCommand.all.map(it => shortcut(:week(it), it.label, it.keys))

pub const page_shortcuts: List<Shortcut> =
  PageCommand.all.map(it => shortcut(:page(it), it.label, it.keys))

// Plus needs Shift on many keyboards, and the key that a Mac calls Delete is Backspace.
const spare_keys: List<Shortcut> = [
  shortcut(:session(:longer), "", "shift+plus"),
  shortcut(:session(:longer), "", "="),
  shortcut(:session(:delete), "", "backspace"),
]

pub const calendar_shortcuts = session_shortcuts + week_shortcuts + spare_keys

pub live available = if screens.current == :calendar {
  session_shortcuts + week_shortcuts + page_shortcuts
} else {
  page_shortcuts
}

fn shortcut(id: Command, label: Str, keys: Str) -> Shortcut {
  shortcuts.Command { id, label, keys }
}

pub fn perform(command: Command) {
  today.catch_up()
  match command {
    :session(chosen) => {
      run = cursor.row.session else return voice.tell("There's no session on this day.")
      perform_on(run, chosen)
    }
    :week(:add) => dialogs.open(
      :session_form(new_session(store.current, SessionId(store.new_id()), cursor.row.day))
    )
    :week(:fit) => booking.fit_this_week()
    :week(:find_problem) => week_tools.find_problem()
    :week(:read_out) => week_tools.read_week()
    :week(:repeat) => week_tools.repeat_week()
    :week(:build) => week_tools.build_next_week()
    :page(:undo) => store.undo_change()
    :page(:redo) => store.redo_change()
    :page(:palette) => dialogs.open(:palette)
    :page(:help) => dialogs.open(:keys)
  }
}

// The palette first has to give the focus back, so that the command finds it where its key would.
pub action perform_from_palette(command: Command) {
  queue if running

  await next_draw()
  perform(command)
}

fn perform_on(run: Session, command: SessionCommand) {
  match command {
    :find_guide => dialogs.open(:offers(run.id, false))
    :guide_canceled => booking.begin_cancellation(run)
    :read_out => voice.tell(describe.session_facts(store.current, run).join(" "))
    :open => dialogs.open(:session_form(run))
    :day_earlier => schedule.move_by_days(run, -1)
    :day_later => schedule.move_by_days(run, 1)
    :start_earlier => schedule.move_by_minutes(run, -15)
    :start_later => schedule.move_by_minutes(run, 15)
    :shorter => schedule.stretch(run, -5)
    :longer => schedule.stretch(run, 5)
    :slower => schedule.change_pace(run, 5)
    :faster => schedule.change_pace(run, -5)
    :switch_place => schedule.switch_place(run)
    :delete => {
      schedule.delete(run)
      cursor.focus()
    }
  }
}
