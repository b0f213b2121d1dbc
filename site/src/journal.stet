// Keeps this window's logbook in step with the saved one. Each change goes in the outbox as a note,
// and then the windows take turns to enter the outbox's notes in the saved ledger.
import browser
import page
import storage
import ./ledger { Change, Note }
import ./ledger_file
import ./outbox
import ./run { Run }
import ./storage_keys { ledger_key, watched_prefix }
import ./warnings

// The ledger as this window last loaded or saved it.
var saved = ledger_file.first_ledger()

// What the page shows. A change is in it at once, whether or not it has been saved.
pub live book = {
  var shown = copy @saved
  shown.enter_all(outbox.waiting)
  copy shown.book
}

var last_stamp = 0
var needs_turn = true

live other_windows = storage.watch(watched_prefix, on.outside_change: @needs_turn = true)

pub fn add_runs(runs: [Run]) {
  if not runs.is_empty() { write_note(:ended(runs)) }
}

pub fn clear() { write_note(:cleared) }

fn write_note(take change: Change) {
  // A note comes after any Clear that this window knows of, even if the clock has been put back.
  @last_stamp = max(Clock.now().ms(), max(@last_stamp, @saved.cleared_at) + 1)
  outbox.add(Note { id: page.uuid(), stamp: @last_stamp, change })
  @needs_turn = true
}

task take_turns {
  loop {
    await until @needs_turn
    @needs_turn = false
    if navigator.supports("locks") {
      await navigator.locks.request(ledger_key, _ => await take_turn(notes_left: 0)) catch _ {
        handle_failed_turn()
      }
    } else {
      // Plain http has no locks, so one window's save may undo another's. The latest notes are left
      // in the outbox, and the next turn enters any that went missing.
      await take_turn(notes_left: 50)
    }
  }
}

// Loads the ledger, enters any notes that it lacks, and saves it.
fn take_turn(notes_left: Size) {
  var latest = await ledger_file.load() else return handle_failed_turn()
  outbox.read_again()
  @saved = latest
  if not outbox.is_all_in(latest) {
    latest.enter_all(outbox.waiting)
    if not await ledger_file.save(latest) { return handle_failed_turn() }
    @saved = latest
    outbox.resume_posting()
  }

  outbox.discard_entered(latest, notes_left)
}

// A turn that comes to nothing matters only if there was something to save.
fn handle_failed_turn() {
  outbox.read_again()
  if outbox.is_all_in(@saved) { return }
  outbox.stop_posting()
  warnings.show_once(:unsaved)
}
