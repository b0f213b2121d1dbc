// The logbook that windows share. Each change to it is a note, which any window may enter, and
// several may try to. So the ledger remembers which notes it has had.
import json { Json }
import ./collar { Finish }
import ./logbook { Logbook }
import ./run { Run }

part proofs/ledger

pub type Change = ended(List<Run>) | cleared

// No two notes have the same id. The stamp puts them in order, and is a time in milliseconds.
pub data Note { id: Text, stamp: Int, change: Change }

pub Note is Json { is_saved = true }

// A window may go on seeing a note for a moment after it has been entered and thrown away.
const ids_kept = 200

pub type Ledger {
  pub readonly book: Logbook,

  // The ids of the latest notes, with the oldest first.
  entered: List<Text> = [],

  // The stamp of the last Clear.
  pub readonly cleared_at: Int = 0,
}

pub Ledger is Json { is_saved = true }

pub fn Ledger.new(take book: Logbook) -> Ledger {
  claim identical(result.book, book) and result.entered.is_empty()

  Ledger { book }
}

pub fn Ledger.has(self, note: Note) -> Bool { @entered.has(note.id) }

fn Ledger.enter(edit self, note: Note) {
  claim @entered == if (old self).has(note) { old @entered } else { old @entered + [note.id] }

  // A note counts once, and not at all if a Clear has overtaken it.
  claim if (old self).has(note) or note.stamp < old @cleared_at {
    identical(@book, old @book) and @cleared_at == old @cleared_at
  } else if note.change is :ended(runs) {
    identical(@book, with_runs(old @book, runs)) and @cleared_at == old @cleared_at
  } else {
    @book.entries.is_empty()
      and (every finish: Finish { @book.record(finish) is none })
      and @cleared_at == note.stamp
  }

  if @has(note) { return }
  @entered.push(note.id)
  if note.stamp < @cleared_at { return }
  match note.change {
    :ended(runs) => @book.add_all(runs)
    :cleared => (@book, @cleared_at) = (Logbook(), note.stamp)
  }
}

// It has to be given every note that's still about, since it may forget the others.
pub fn Ledger.enter_all(edit self, notes: [Note]) {
  // A window that comes to the same notes afterward counts none of them again.
  claim every note in notes { @has(note) }
  claim if notes.all(note => (old self).has(note)) { identical(@book, old @book) }

  // Only a Clear loses a record.
  claim if notes.all(note => note.change != :cleared) {
    every earlier: Run {
      if (old @book).has_matched(earlier) { @book.has_matched(earlier) }
    }
  }

  claim @entered.size <= 200 + notes.size

  for note in notes.sorted_by(note => note.stamp) { @enter(note) }

  // The oldest ids are dropped, so that the ledger stops growing. One of those may belong to a note
  // that's still about, which the next turn would then count again. So any such id is put back.
  @entered.remove_range(0, max(@entered.size - ids_kept, 0))
  for note in notes {
    if not @has(note) { @entered.push(note.id) }
  }
}
