// Loads and saves the ledger. It's kept as a file, since a window may not yet see the text that
// another has just stored.
import browser
import json
import storage
import ./ledger { Ledger }
import ./logbook { Logbook }
import ./storage_keys { ledger_key, old_logbook_key, unreadable_ledger_key }
import ./warnings

// The first ledger begins with this, and it's removed once that ledger has been saved.
live old_logbook = storage.slot(old_logbook_key, Logbook(), shows_notice: false)

// What the ledger is until one has been saved.
pub fn first_ledger() -> Ledger { Ledger(@old_logbook.value) }

// The saved ledger, or none if the browser won't say what that is.
pub fn load() -> Ledger? {
  // Another window may carry the old logbook over and remove it, while this one waits for the file.
  first = first_ledger()
  match await Storage.get_file(ledger_key) {
    :missing => {
      if @old_logbook.is_unreadable { warnings.show_once(:unreadable) }
      first
    }
    :found(file) => {
      bytes = try await Files.read_bytes(file)
      if json.try_decode<Ledger>(bytes.utf8_lossy()) is some(found) { return found }
      warnings.show_once(:unreadable)
      _ = await Storage.set_file(unreadable_ledger_key, file)
      Ledger(Logbook())
    }
    :failed(_) => none
  }
}

// Returns false if the browser won't keep it.
pub fn save(latest: Ledger) -> Bool {
  file = File([json.encode(latest)], "logbook.json")
  if not await Storage.set_file(ledger_key, file) { return false }
  if @old_logbook.found is not none { _ = Storage.set(:local, old_logbook_key, none) }
  true
}
