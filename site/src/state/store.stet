// Her plan, which is saved in the browser. Every change to it is announced, and can be undone.
import storage
import extra/undo { History }
import ../rules/clearing
import ../rules/concerns { concerns_of }
import ../rules/days { week_of }
import ../rules/duty { Briefing, briefing_for }
import ../rules/example { example_plan }
import ../rules/guide { Guide }
import ../rules/outbox { updates }
import ../rules/ownership { is_typed_over }
import ../rules/plan { Plan, are_ids_sound }
import ../rules/reading { read_saved }
import ../rules/restoring
import ../rules/saved { Saved }
import ../words/describe
import ../words/effects { Sentence, knock_on_effects }
import ../words/say
import ./cursor { Row }
import ./dialogs
import ./today
import ./voice

// The words for a change, and where the cursor was before and after it.
data Change { summary: Text, from: Row, to: Row }

// A plan, and the change that made it.
data Version { plan: Plan, change: Change? }

var history = History<Version>.new(max_steps: 200)
var latest_change: Change? = none

// This counts the times that everything was replaced, by her or by another tab.
pub var times_replaced = 0

live slot = storage.slot(
  "runner-and-guide-weeks",
  first_visit(),
  from_text: read_saved,
  on.outside_change: follow_other_tab(),
)

pub live everything = @slot.value
pub live is_unreadable = @slot.is_unreadable
pub live current = @slot.value.plan
pub live signature = @slot.value.signature
pub live unsent = updates(@current, @slot.value.told, today.now)
live all_concerns = concerns_of(@current)
pub live open_concerns = @all_concerns.filter(it => not it.is_over(today.now))

// Each edit is proved to keep this. Here it's checked after every event of every page test.
tested claim are_ids_sound(@current)

// What the example's guides start out told of is kept under their ids, so nobody else may have one.
tested claim not @current.guides.any(is_typed_over)

// Undo, or a dialog that was opened before, would erase the plan that has taken this one's place.
fn forget_old_plan() {
  @history.clear()
  dialogs.close()
  @times_replaced += 1
}

fn follow_other_tab() {
  if dialogs.current is not none {
    voice.tell(
      "The plan changed in another tab, so the dialog has closed. Nothing in it was saved."
    )
  }

  forget_old_plan()
}

// The example begins next Monday, so that none of it is in the past.
fn first_visit() -> Saved {
  sample = example_plan(week_of(today.now.day) + 1)
  Saved { plan: sample, told: sample.guides.map(it => briefing_for(sample, it)), is_example: true }
}

fn present_version() -> Version { Version { plan: @current, change: @latest_change } }

// Saves `next`, and says what was done and then each effect of it. The cursor goes to `row`.
pub fn commit(next: Plan, summary: Str, row: Row? = none) {
  if next == @current { return voice.tell(summary) }
  @history.record(present_version())
  change = Change { summary, from: cursor.row, to: row else cursor.row }
  show(Version { plan: next, change }, change.to, summary)
}

pub fn undo_change() {
  var version = present_version()
  if @latest_change is some(change) and @history.undo(edit version) {
    revisit(version, change.from, "Undone", change.summary)
  } else {
    voice.tell("There's nothing to undo.")
  }
}

pub fn redo_change() {
  var version = present_version()
  if @history.redo(edit version) and version.change is some(change) {
    revisit(version, change.to, "Redone", change.summary)
  } else {
    voice.tell("There's nothing to redo.")
  }
}

// If just one session differs, and it's in the week that's shown, she hears how it now stands.
// Otherwise she hears which change it was.
fn revisit(version: Version, row: Row, word: Str, summary: Str) {
  differing = version.plan.sessions.filter(it => not @current.sessions.has(it))
  if differing is [only] and only.week() == week_of(row.day) {
    show(version, row, "{word}. {describe.session_in_brief(version.plan, only)}")
  } else {
    show(version, row, "{word}: “{summary}”")
  }
}

fn show(version: Version, row: Row, headline: Str) {
  were_waiting = @unsent.map(it => it.guide.id)
  var effects = knock_on_effects(@current, version.plan, week_of(row.day), today.now)
  @slot.change(it => it.change_plan(version.plan))
  @latest_change = version.change
  cursor.follow(row)

  if @unsent.any(it => not were_waiting.has(it.guide.id)) { effects.push(messages_ready()) }
  voice.announce([Sentence { text: headline }] + effects)
}

fn messages_ready() -> Sentence {
  opening = if @unsent.size == 1 { "A message is" } else { "Messages are" }
  Sentence { text: "{opening} ready for {say.list(@unsent.map(it => it.guide.name))}." }
}

// Returns what the guide knew before. This is outside the history, since Undo can't unsend a
// message.
pub fn mark_sent(person: Guide) -> Briefing {
  briefing = briefing_for(@current, person)
  @slot.change(saved => saved.record_told(briefing))
}

// Takes back a `mark_sent`, given what that returned.
pub fn bring_back(earlier: Briefing) { _ = @slot.change(saved => saved.record_told(earlier)) }

pub fn clear() {
  var next = copy @everything
  clearing.clear(edit next, today.now)
  replace_everything(next)
}

pub fn restore(backup: Saved) {
  var next = copy @everything
  restoring.restore(edit next, backup)
  replace_everything(next)
  announce_with_messages("Restored {@current.sessions.size.with_noun("session", "sessions")}.")
}

pub fn announce_with_messages(text: Str) {
  headline = Sentence { text }
  voice.announce(if @unsent.is_empty() { [headline] } else { [headline, messages_ready()] })
}

fn replace_everything(next: Saved) {
  @slot.set(next)
  forget_old_plan()
  cursor.rewind()
}

pub fn adopt_example() { @slot.change(it => it.is_example = false) }

pub fn sign_as(name: Str) { @slot.change(it => it.signature = name) }

// Ids are random, since a counter would give the same one out again after an Undo.
pub fn new_id() -> Int { Random.below(1 << 50) }
