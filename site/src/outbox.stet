// The notes that are waiting to go in the saved ledger. Each has a key of its own, so no window
// overwrites another's. Posting doesn't wait, so a note outlasts a window that's closed just after.
import json
import ./ledger { Note }
import ./storage_keys { note_prefix }

// Returns false if the browser won't keep it.
pub fn post(note: Note) -> Bool { Storage.set(:local, note_prefix + note.id, json.encode(note)) }

pub fn discard(note: Note) { _ = Storage.set(:local, note_prefix + note.id, none) }

// Every window's notes, with the oldest first.
pub fn notes() -> List<Note> {
  Storage.keys(:local)
    .filter(key => key.starts_with(note_prefix))
    .filter_map(key => json.try_decode<Note>(try Storage.get(:local, key)))
    .sorted_by(note => note.stamp)
}
