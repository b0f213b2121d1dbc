// What the page says when the browser lets the logbook down.
import widgets/toasts

pub table Warning | message: Str {
  unsaved         | "The logbook can't be saved, so new entries will go when you leave."
  unreadable      | "The saved logbook couldn't be read, so this is a fresh one."
}

var shown: List<Warning> = []

// Does nothing if this warning has been shown since the page was opened.
pub fn show_once(warning: Warning) {
  if @shown.has(warning) { return }
  @shown.push(warning)
  toasts.show(warning.message, kind: :warning, duration: 10s)
}
