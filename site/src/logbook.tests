import ./bird { Name }
import ./run { Completion }

fn full(bird: Name, hundredths: Int, pecks: Int = 30) -> Run {
  ending = run.Ending.completed(Completion { hundredths, pecks })
  Run { bird, tuning: bird.as_made, finish: :bare, from: 0, is_shared: false, ending }
}

fn book_of(runs: [Run]) -> Logbook {
  var book = Logbook()
  book.add_all(runs)
  book
}

test "the newest run is first, and one that reads like an old one brings that to the top" {
  (dash, pip) = (full(:dash, 547), full(:pip, 907))
  expect book_of([dash, pip]).entries.map(entry => entry.run) == [pip, dash]
  expect book_of([dash, pip, dash]).entries
    == [Entry { run: dash, count: 2 }, Entry { run: pip, count: 1 }]
}

test "a place makes a run read differently" {
  placed = Run {
    ..full(:dash, 547),
    ending: :completed(Completion { hundredths: 547, pecks: 30, place: 1 }),
  }

  expect book_of([full(:dash, 547), placed]).entries.size == 2
}

test "it keeps 50 entries, a repeat pushes none out, and a record outlasts its entry" {
  var book = book_of(List.filled_by(50, i => full(:pip, 500 + i)))
  book.add(full(:pip, 520))
  expect book.entries.size == 50 and book.entries[49].run == full(:pip, 500)
  book.add(full(:pip, 600))
  expect book.entries.size == 50 and book.entries[49].run == full(:pip, 501)
  expect book.record(:bare) == full(:pip, 500)
}

test "a record goes to a quicker time on its own finish, and not to an equal one" {
  waxed = Run { ..full(:olive, 300), finish: :waxed }
  var book = book_of([full(:ruby, 973), full(:pip, 973), waxed])
  expect Finish.all.map(finish => book.record(finish)?.bird) == [:ruby, :olive, none]
  book.add(full(:pip, 972, pecks: 10))
  expect book.record(:bare)?.bird == :pip
}

test "only a full run with ten pecks or more sets a record" {
  book = book_of([
    full(:ruby, 62, pecks: 9),
    Run { ..full(:ruby, 100), from: 1 },
    Run { ..full(:ruby, 100), is_shared: true },
    Run { ..full(:ruby, 100), ending: :stalled(80) },
  ])
  expect book.entries.size == 4 and book.record(:bare) is none
}

test "a logbook reads back as it was written" (runs: List<Run>) {
  book = book_of(runs)
  expect json.try_decode<Logbook>(json.encode(book)) == book
}
