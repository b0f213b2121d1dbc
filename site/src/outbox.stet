// The notes that are waiting to go in the saved ledger. A note is posted by storing it under a key
// of its own, so no window overwrites another's. Posting doesn't wait, so a note outlasts a window
// that's closed just after.
import json
import ./ledger { Ledger, Note }
import ./storage_keys { note_prefix }

// Every window's notes as they were last read, and those that this one has posted since.
var posted: List<Note> = []

// The notes that couldn't be posted, which only this window has.
var unposted: List<Note> = []

var is_posting = true

// Every note that this window knows of, and that may not be in the saved ledger yet.
pub live waiting = @posted + @unposted

pub fn add(take note: Note) {
  if @is_posting and Storage.set(:local, note_prefix + note.id, json.encode(note)) {
    @posted.push(note)
  } else {
    @unposted.push(note)
  }
}

// Posted notes would pile up in the browser while the ledger can't be saved, since none is
// discarded then.
pub fn stop_posting() { @is_posting = false }
pub fn resume_posting() { @is_posting = true }

// Catches up with what other windows have posted and discarded. The oldest note comes first.
pub fn read_again() {
  @posted = Storage.keys(:local)
    .filter(key => key.starts_with(note_prefix))
    .filter_map(key => json.try_decode<Note>(try Storage.get(:local, key)))
    .sorted_by(note => note.stamp)
}

pub fn is_all_in(saved: Ledger) -> Bool { @waiting.all(note => saved.has(note)) }

// Throws away the notes that a saved ledger has, but leaves the latest few of them posted. A note
// that was added during the save isn't in that ledger, so it waits for the next.
pub fn discard_entered(saved: Ledger, notes_left: Size) {
  @unposted.retain(note => not saved.has(note))
  entered = @posted.filter(note => saved.has(note))
  for note in entered[..max(entered.size - notes_left, 0)] {
    _ = Storage.set(:local, note_prefix + note.id, none)
  }
}
