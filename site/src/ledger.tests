import ./bird { Name }

fn stall(bird: Name) -> Run {
  Run { bird, tuning: bird.as_made, finish: :bare, from: 0, is_shared: false, ending: :stalled(9) }
}

fn note_of(stamp: Int, bird: Name) -> Note {
  Note { id: "{stamp}", stamp, change: :ended([stall(bird)]) }
}

fn counts(ledger: Ledger) -> List<(Name, Int)> {
  ledger.book.entries.map(entry => (entry.run.bird, entry.count))
}

test "notes go in by their stamps, once each, though two are for the same run" {
  var ledger = Ledger(Logbook())
  ledger.enter_all([note_of(3, :dash), note_of(1, :dash), note_of(2, :pip)])
  ledger.enter_all([note_of(2, :pip)])
  expect counts(ledger) == [(:dash, 2), (:pip, 1)]
}

test "a Clear takes the runs before it, even one that comes late, and no run after it" {
  var ledger = Ledger(Logbook())
  clear = Note { id: "clear", stamp: 5, change: :cleared }
  ledger.enter_all([note_of(6, :ruby), clear, note_of(1, :dash)])
  ledger.enter_all([note_of(2, :pip), clear])
  expect counts(ledger) == [(:ruby, 1)]
}

test "it stops growing, but never forgets a note that's still about" {
  var ledger = Ledger(Logbook())
  for stamp in 1..=1000 { ledger.enter_all([note_of(0, :pip), note_of(stamp, :dash)]) }
  expect counts(ledger) == [(:dash, 1000), (:pip, 1)] and ledger.entered.size <= 202
}

test "a ledger reads back as it was written" (notes: List<Note>) {
  var ledger = Ledger(Logbook())
  ledger.enter_all(notes)
  expect json.try_decode<Ledger>(json.encode(ledger)) == ledger
}
