// What the claims in logbook.stet are written with.
part of logbook

// How many times the entries say that a run has been made.
spec fn Logbook.times(self, run: Run) -> Int {
  @entries.first_where(entry => entry.run == run)?.count else 0
}

// Whether a run that could hold a record is no quicker than the record for its finish.
pub spec fn Logbook.has_matched(self, run: Run) -> Bool {
  if run.record_time() is some(time) {
    @record(run.finish)?.record_time() is some(best) and best <= time
  }
}
