// Shows the logbook's records and entries, with the buttons for Clear and Tune like this.
import json
import extra/data_table { Query }
import widgets/dialog
import widgets/toasts
import ./bench
import ./collar { Finish }
import ./journal
import ./logbook { Entry, entries_kept }
import ./run { Run }
import ./wording

pub view Results() {
  <div class="results">
    <header>
      <h2>"Logbook"</h2>
      <p>"A record is the quickest run from the top, alone on its pole, with ten pecks or more."</p>
      <button class="small" on.click={ask_to_clear()}>"Clear"</button>
    </header>
    <ul class="records" aria-label="Records">
      for finish in Finish.all {
        <Record finish={finish} best={journal.book.record(finish)}/>
      }
    </ul>
    <Entries/>
  </div>
}

action ask_to_clear() {
  skip if running

  detail = "Its entries and records will be gone for good."
  if await dialog.confirm(
    "Clear the logbook?",
    detail: detail,
    accept: "Clear it",
    is_destructive: true,
  ) {
    journal.clear()
  }
}

view Record(finish: Finish, best: Run?) {
  <li class="record finish-{finish.name}">
    <h3>"{finish.label} record"</h3>
    if best is some(held) {
      <p><strong>"{held.bird.label}, {wording.ending(held.ending)}"</strong></p>
      <p>{wording.settings(held.tuning)}</p>
      <TuneButton like={held} source="the {finish.name} record"/>
    } else {
      <p>"None yet"</p>
    }
  </li>
}

// Entries are in the order that they were made, so no column sorts them.
fn column(field: Str, label: Str) -> data_table.Column {
  data_table.column(field, label, cell_class: "wrap", has_data: false)
}

view Entries() {
  live columns = [
    column("bird", "Bird"),
    column("result", "Result"),
    column("tuning", "Tuning"),
    column("pole", "Pole"),
    data_table.actions_column("Tune", width: 140),
  ]
  live table = data_table.table(
    journal.book.entries,
    entry => json.encode(entry.run),
    @columns,
    Query { page_size: entries_kept },
  )

  <data_table.Table
    table={@table}
    label="Runs, newest first"
    empty="No runs yet. Flick a bird, and it's timed to the foot of its pole."
  >
    view cell(entry, field) {
      match field {
        "bird" => <Runner entry={entry}/>
        "result" => <span class="result"><Phrases text={wording.outcome(entry.run)}/></span>
        "tuning" => <span><Phrases text={wording.settings(entry.run.tuning)}/></span>
        "pole" => <span><Phrases text={wording.course(entry.run)}/></span>
        else => <TuneButton
          like={entry.run}
          source="{entry.run.bird.label}, {wording.outcome(entry.run)}"
        />
      }
    }
  </data_table.Table>
}

view Runner(entry: Entry) {
  <span class="runner plumage-{entry.run.bird.name}">
    <strong>{entry.run.bird.label}</strong>
    if entry.count > 1 { " " <span class="badge">"×{entry.count}"</span> }
  </span>
}

// A narrow cell breaks its line only at a comma, so that a number keeps its unit.
view Phrases(text: Str) {
  for i, phrase in text.split_text(", ") key i {
    if i > 0 { ", " }
    <span class="phrase">{phrase}</span>
  }
}

view TuneButton(like: Run, source: Str) {
  // The dials may be out of sight from here.
  fn tune() {
    bench.tune_like(like.bird, like.tuning)
    toasts.show("{like.bird.label} has {wording.settings(like.tuning)}.")
  }

  <button class="small" aria-label="Tune like this: {source}" on.click={tune()}>
    "Tune like this"
  </button>
}
