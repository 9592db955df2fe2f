// Saving the whole plan to a file, and replacing it.
import browser
import json
import widgets/dialog
import ../rules/days { date_of }
import ../rules/ownership { may_have_her_guides }
import ../rules/reading { read_backup }
import ./screens
import ./store
import ./today
import ./voice

const all_will_go =
  "Its sessions, guides and unsent messages will go, and Undo won't bring them back."

const plan_will_go = "Its sessions and guides will go, and Undo won't bring them back."

const guides_will_hear = "{plan_will_go} "
  + "Booked guides will have messages to call them off, if they've been told of a run."

pub fn download() {
  Files.download(
    File([json.encode(store.everything)], "running-plan-{date_of(today.now.day)}.json")
  )
  voice.tell("Your backup is being downloaded.")
}

pub action restore(file: File) {
  skip if running

  text = await Files.read_text(file)
  found = read_backup(text else "")
    else return voice.tell("That file isn't a backup from this page, so nothing has changed.")
  if await is_sure("Replace this plan with the backup?", plan_will_go, "Replace it") {
    store.restore(found)
  }
}

pub action start_afresh() {
  skip if running

  detail = if may_have_her_guides(store.everything) { guides_will_hear } else { all_will_go }
  if await is_sure("Clear this plan and start your own?", detail, "Clear it") {
    store.clear()
    screens.show(:guides)
    await next_draw()
    Window.focus("guides-title")
    store.announce_with_messages(
      "Your plan is empty. Add your guides here, and then your sessions in the calendar."
    )
  }
}

// The device may sleep while the question is open.
fn is_sure(question: Str, detail: Str, accept: Str) -> Bool {
  is_accepted = await dialog.confirm(question, detail: detail, accept: accept, is_destructive: true)
  if is_accepted { today.catch_up() }
  is_accepted
}
