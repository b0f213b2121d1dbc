// The logbook's records and entries.
import json
import extra/data_table { Query }
import ./collar { Finish }
import ./journal
import ./logbook { Entry, entries_kept }
import ./run { Run }
import ./wording

pub view Results() {
  <section id="logbook" class="panel results" aria-labelledby="logbook-title">
    <header>
      <h2 id="logbook-title">"Logbook"</h2>
      <p>"A record is the quickest run from the top, alone on its pole, with ten pecks or more."</p>
    </header>
    <ul class="records" aria-label="Records">
      for finish in Finish.all {
        <Record finish={finish} best={journal.book.record(finish)}/>
      }
    </ul>
    <Entries/>
  </section>
}

view Record(finish: Finish, best: Run?) {
  <li class="record finish-{finish.name}">
    <h3>"{finish.label} record"</h3>
    if best is some(held) {
      <p><strong>"{held.bird.label}, {wording.ending(held.ending)}"</strong></p>
      <p>{wording.settings(held.tuning)}</p>
    } else {
      <p>"None yet"</p>
    }
  </li>
}

// Entries are in the order that they were made, so no column sorts them.
fn column(field: Str, label: Str) -> data_table.Column {
  data_table.column(field, label, cell_class: "wrap", has_data: false)
}

view Entries() {
  live columns = [
    column("bird", "Bird"), column("result", "Result"), column("tuning", "Tuning"),
    column("pole", "Pole"),
  ]
  live table = data_table.table(
    journal.book.entries,
    entry => json.encode(entry.run),
    @columns,
    Query { page_size: entries_kept },
  )

  <data_table.Table
    table={@table}
    label="Runs, newest first"
    empty="No runs yet. Flick a bird, and it's timed to the foot of its pole."
  >
    view cell(entry, field) {
      match field {
        "bird" => <Runner entry={entry}/>
        "result" => <span class="result">{wording.outcome(entry.run)}</span>
        "tuning" => <span>{wording.settings(entry.run.tuning)}</span>
        else => <span>{wording.course(entry.run)}</span>
      }
    }
  </data_table.Table>
}

view Runner(entry: Entry) {
  <span class="runner plumage-{entry.run.bird.name}">
    <strong>{entry.run.bird.label}</strong>
    if entry.count > 1 { " " <span class="badge">"×{entry.count}"</span> }
  </span>
}
