// Saving the whole plan to a file, and replacing it.
import browser
import json
import widgets/dialog
import ../rules/days { date_of }
import ../rules/saved { read_saved }
import ./screens
import ./store
import ./today
import ./voice

pub fn download() {
  Files.download(
    File([json.encode(store.everything)], "running-plan-{date_of(today.now.day)}.json")
  )
  voice.tell("Your backup is being downloaded.")
}

pub action restore(file: File) {
  skip if running

  text = await Files.read_text(file)
  found = read_saved(text else "")
    else return voice.tell("That file isn't a backup from this page, so nothing has changed.")
  if await is_sure("Replace this plan with the backup?", "Replace it") { store.restore(found) }
}

pub action start_afresh() {
  skip if running

  if await is_sure("Clear this plan and start your own?", "Clear it") {
    store.clear()
    screens.show(:guides)
    await next_draw()
    Window.focus("guides-title")
    voice.tell("Your plan is empty. Add your guides here, and then your sessions in the calendar.")
  }
}

fn is_sure(question: Str, accept: Str) -> Bool {
  detail = "Its sessions, guides and unsent messages will go, and Undo won't bring them back."
  await dialog.confirm(question, detail: detail, accept: accept, is_destructive: true)
}
