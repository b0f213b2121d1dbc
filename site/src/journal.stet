// The logbook as the browser keeps it.
import storage
import widgets/dialog
import widgets/toasts
import ./logbook { Logbook }
import ./run { Run }

live saved = storage.slot("logbook", Logbook(), shows_notice: false)

pub live book = @saved.value

pub fn note(runs: [Run]) {
  if not runs.is_empty() { @saved.change(it => it.add_all(runs)) }
}

pub action ask_to_clear() {
  skip if running

  detail = "Its entries and records will be gone for good."
  if await dialog.confirm(
    "Clear the logbook?",
    detail: detail,
    accept: "Clear it",
    is_destructive: true,
  ) {
    clear()
  }
}

pub fn clear() { @saved.set(Logbook()) }

var has_said_unsaved = false
var has_said_unread = false

task say_if_unsaved {
  run while @saved.has_failed and not @has_said_unsaved

  toasts.show(
    "The logbook can't be saved, so new entries will go when you leave.",
    kind: :warning,
    duration: 10s,
  )
  @has_said_unsaved = true
}

task say_if_unread {
  run while @saved.is_unreadable and not @has_said_unread

  toasts.show(
    "The saved logbook couldn't be read, so this is a fresh one.",
    kind: :warning,
    duration: 10s,
  )
  @has_said_unread = true
}
