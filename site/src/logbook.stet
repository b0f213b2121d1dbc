// The latest runs, and the record for each finish.
import fields
import json { Json }
import ./collar { Finish }
import ./run { Run }

part proofs/logbook

pub const entries_kept = 50

pub data Entry { run: Run, count: Int }

pub Entry is fields.Fields

// The entries are listed newest first.
pub type Logbook { pub readonly entries: List<Entry> = [], records: Map<Finish, Run> = Map() }
  claim @entries.size <= 50 and every entry in @entries { entry.count >= 1 }
  // No two entries read alike.
  // allow(slow-guard): there are 50 at most.
  claim every later in 0..@entries.size {
    every earlier in 0..later { @entries[earlier].run != @entries[later].run }
  }
  claim every finish, best in @records { best.finish == finish and best.record_time() is not none }
  // Nobody can find an entry that should have taken a record.
  claim every entry in @entries { not beats(entry.run, @records.get(entry.run.finish)) }

pub Logbook is Json

pub fn Logbook.new() -> Logbook {
  claim result.entries.is_empty() and result.records.is_empty()

  Logbook {}
}

pub fn Logbook.record(self, finish: Finish) -> Run? { @records.get(finish) }

fn beats(run: Run, record: Run?) -> Bool {
  time = run.record_time() else return false
  to_beat = record?.record_time() else return true
  time < to_beat
}

pub fn Logbook.add(edit self, run: Run) {
  // The run is counted once, at the top. The rest keep their counts and their order, and only a
  // 51st is dropped.
  spec others = (old @entries).filter(entry => entry.run != run)
  claim @entries
    == [Entry { run, count: (old self).times(run) + 1 }] + others[..min(others.size, 49)]

  // A record changes only to a run on its finish that could hold it, and is quicker.
  claim every finish: Finish {
    @record(finish)
      == if finish == run.finish and not (old self).has_matched(run) {
        some(run)
      } else {
        (old self).record(finish)
      }
  }

  var count = 1
  if @entries.find_where(entry => entry.run == run) is some(at) {
    count += @entries.remove(at).count
  }

  if beats(run, @records.get(run.finish)) { @records[run.finish] = run }
  @entries.insert(0, Entry { run, count })
  @entries.truncate(entries_kept)
}

pub fn Logbook.add_all(edit self, runs: [Run]) {
  // No run that has ever been added is quicker than its record, though its entry may have gone.
  claim every each in runs { @has_matched(each) }
  claim every earlier: Run {
    if (old self).has_matched(earlier) { @has_matched(earlier) }
  }

  for each in runs { @add(each) }
}
