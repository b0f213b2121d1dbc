// Every key under which the page keeps something in the browser. People's logbooks are saved under
// these, so none can change.

// A window hears of another's writes only under this prefix, so it has to cover both the ledger and
// the notes. The ledger's key also names the lock by which windows take turns.
pub const watched_prefix = "logbook/"
pub const ledger_key = watched_prefix + "ledger"
pub const note_prefix = watched_prefix + "note/"

// A ledger that can't be read is set aside here.
pub const unreadable_ledger_key = "logbook.unread"

// Earlier versions of the page kept the logbook here, with no ledger.
pub const old_logbook_key = "logbook"
