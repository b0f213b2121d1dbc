// The logbook as the browser keeps it. A window posts each change as a note, and then the windows
// take turns to enter the notes in the saved ledger.
import browser
import page
import storage
import ./ledger { Change, Note }
import ./ledger_file
import ./outbox
import ./run { Run }
import ./storage_keys
import ./warnings

var saved = ledger_file.first_ledger()

// The notes that may not be in the saved ledger yet. Only this window has the unposted ones.
var posted: List<Note> = []
var unposted: List<Note> = []

pub live book = {
  var shown = copy @saved
  shown.enter_all(@posted + @unposted)
  copy shown.book
}

var last_stamp = 0
var is_behind = true
var has_failed = false

live other_windows = storage.watch(storage_keys.watched_prefix, on.outside_change: @is_behind = true)

pub fn note(runs: [Run]) {
  if not runs.is_empty() { make(:ended(runs)) }
}

fn make(take change: Change) {
  // A note comes after any Clear that this window knows of, even if the clock has been put back.
  @last_stamp = max(Clock.now().ms(), max(@last_stamp, @saved.cleared_at) + 1)
  made = Note { id: page.uuid(), stamp: @last_stamp, change }

  // Nothing empties the outbox while the ledger can't be saved.
  if not @has_failed and outbox.post(made) { @posted.push(made) } else { @unposted.push(made) }
  @is_behind = true
}

task keep_up {
  loop {
    await until @is_behind
    @is_behind = false
    if navigator.supports("locks") {
      await navigator.locks.request(storage_keys.ledger, _ => await take_turn(notes_left: 0)) catch _ {
        fall_short()
      }
    } else {
      // Plain http has no locks, so one window's save may undo another's. The latest notes are left
      // in the outbox, and the next turn enters any that went missing.
      await take_turn(notes_left: 50)
    }
  }
}

fn take_turn(notes_left: Size) {
  var latest = await ledger_file.load() else return fall_short()
  @posted = outbox.notes()
  (entering, notes) = (copy @posted, @posted + @unposted)
  @saved = latest
  if not notes.all(each => latest.has(each)) {
    latest.enter_all(notes)
    if not await ledger_file.save(latest) { return fall_short() }
    (@saved, @has_failed) = (latest, false)
  }

  @unposted.retain(each => not latest.has(each))
  for each in entering[..max(entering.size - notes_left, 0)] { outbox.discard(each) }
}

// A turn has come to nothing, which matters only if there was something to save.
fn fall_short() {
  @posted = outbox.notes()
  if not (@posted + @unposted).all(each => @saved.has(each)) {
    @has_failed = true
    warnings.show_once(:unsaved)
  }
}

pub fn clear() { make(:cleared) }
