// What the claims in ledger.stet are written with.
part of ledger

// What a logbook comes to when runs are added.
fn with_runs(take book: Logbook, runs: [Run]) -> Logbook {
  book.add_all(runs)
  book
}
