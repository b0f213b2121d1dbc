// The logbook as the browser keeps it. A window posts each change as a note, and then the windows
// take turns to enter the notes in the saved ledger. That's a file, since a window may not yet see
// the text that another has just stored.
import browser
import json
import page
import storage
import ./ledger { Change, Ledger, Note }
import ./logbook { Logbook }
import ./outbox
import ./run { Run }
import ./warnings

const ledger_key = "logbook/ledger"

// Earlier versions of the page kept the logbook here, and the first ledger begins with it.
live earlier = storage.slot("logbook", Logbook(), shows_notice: false)

var saved = Ledger(@earlier.value)

// The notes that may not be in the saved ledger yet. Only this window has the unposted ones.
var posted: List<Note> = []
var unposted: List<Note> = []

pub live book = {
  var shown = copy @saved
  shown.enter_all(@posted + @unposted)
  copy shown.book
}

var last_stamp = 0
var is_behind = true
var has_failed = false

live other_windows = storage.watch("logbook/", on.outside_change: @is_behind = true)

pub fn note(runs: [Run]) {
  if not runs.is_empty() { make(:ended(runs)) }
}

fn make(take change: Change) {
  // A note comes after any Clear that this window knows of, even if the clock has been put back.
  @last_stamp = max(Clock.now().ms(), max(@last_stamp, @saved.cleared_at) + 1)
  made = Note { id: page.uuid(), stamp: @last_stamp, change }

  // Nothing empties the outbox while the ledger can't be saved.
  if not @has_failed and outbox.post(made) { @posted.push(made) } else { @unposted.push(made) }
  @is_behind = true
}

task keep_up {
  loop {
    await until @is_behind
    @is_behind = false
    if navigator.supports("locks") {
      await navigator.locks.request(ledger_key, _ => await take_turn(notes_left: 0)) catch _ {
        fall_short()
      }
    } else {
      // Plain http has no locks, so one window's save may undo another's. The latest notes are left
      // in the outbox, and the next turn enters any that went missing.
      await take_turn(notes_left: 50)
    }
  }
}

fn take_turn(notes_left: Size) {
  var latest = await load() else return fall_short()
  @posted = outbox.notes()
  (entering, notes) = (copy @posted, @posted + @unposted)
  @saved = latest
  if not notes.all(each => latest.has(each)) {
    latest.enter_all(notes)
    if not await Storage.set_file(ledger_key, File([json.encode(latest)], "logbook.json")) {
      return fall_short()
    }

    (@saved, @has_failed) = (latest, false)
    if @earlier.found is not none { _ = Storage.set(:local, "logbook", none) }
  }

  @unposted.retain(each => not latest.has(each))
  for each in entering[..max(entering.size - notes_left, 0)] { outbox.discard(each) }
}

// The saved ledger, or none if the browser won't say what that is.
fn load() -> Ledger? {
  // Another window may carry this over and remove it, while this one waits for the file.
  first = Ledger(@earlier.value)
  match await Storage.get_file(ledger_key) {
    :missing => {
      if @earlier.is_unreadable { warnings.show_once(:unreadable) }
      first
    }
    :found(file) => {
      bytes = try await Files.read_bytes(file)
      if json.try_decode<Ledger>(bytes.utf8_lossy()) is some(found) { return found }
      warnings.show_once(:unreadable)
      _ = await Storage.set_file("logbook.unread", file)
      Ledger(Logbook())
    }
    :failed(_) => none
  }
}

// A turn has come to nothing, which matters only if there was something to save.
fn fall_short() {
  @posted = outbox.notes()
  if not (@posted + @unposted).all(each => @saved.has(each)) {
    @has_failed = true
    warnings.show_once(:unsaved)
  }
}

pub fn clear() { make(:cleared) }
