import ./collar { Finish }
import ./helpers/ticking { step_ticks }
import ./tuning { Tuning }

// The trace of a bird that's been on the first pole for some ticks.
fn trace_after(ticks: Int, finish: Finish, is_flicked: Bool) -> List<Sample> {
  var watched = Toy(), scope = Scope()
  _ = watched.hang(:ruby, 0, 0)
  watched.refinish(0, finish)
  if is_flicked { watched.flick(:ruby) }
  for _ in 0..ticks {
    watched.step()
    scope.take_samples(watched)
  }

  scope.trace(:ruby)
}

fn holds(trace: [Sample]) -> List<Hold> { stretches(trace).map(stretch => stretch.hold) }

test "a hanging bird is jammed throughout, and half a second of it is kept" {
  expect stretches(trace_after(500, :bare, false)) == [Stretch { hold: :jammed, from: 0, to: 100 }]
  expect stretches(trace_after(5000, :bare, false)) == [Stretch { hold: :jammed, from: 0, to: 200 }]
}

// As the collar gives way the spring unbends, so it's soon straight for a while too.
test "on oil a tilted collar scrapes without ever jamming, and at last rests on the stand" {
  expect holds(trace_after(500, :oiled, false)) == [:scraping, :loose, :scraping, :loose]
  expect holds(trace_after(30_000, :oiled, false)) == [:resting]
}

// Whether a bird with this tuning stays where it's hung, with nothing under it.
fn hangs_alone(tuning: Tuning, finish: Finish) -> Bool {
  var alone = Toy()
  alone.refinish(0, finish)
  alone.retune(:ruby, tuning)
  _ = alone.hang(:ruby, 0, 0)
  step_ticks(edit alone, 20)
  alone.poles[0].riders[0].depth == 0
}

test "in a pile that's at rest, a collar is called jammed just if it would hold with no pile" (
  tunings: List<Tuning>,
  finish: Finish,
) {
  var piled = Toy()
  piled.refinish(0, finish)
  for i, tuning in tunings[..min(tunings.size, 6)] {
    piled.retune(Name.all[i], tuning)
    _ = piled.hang(Name.all[i], 0, pole.travel)
  }

  while not piled.is_still() { piled.step() }
  for i, rider in piled.poles[0].riders {
    expected = if hangs_alone(rider.bird.body.tuning, finish) { Hold.jammed } else { Hold.resting }
    expect hold_of(piled.poles[0], i) == expected
  }
}

test "a pecking bird is loose just while its lean is within its collar's play" {
  trace = trace_after(4000, :bare, true)
  expect trace.all(sample => (sample.hold == :loose) == (sample.lean.abs() <= 0.08))
  expect holds(trace).has(:jammed) and holds(trace).has(:scraping) and holds(trace).has(:loose)
}

test "stretches cover a trace, and neighbors differ" (trace: List<Sample>) {
  found = stretches(trace)
  expect found.flat_map(each => List.filled(each.to - each.from, each.hold))
    == trace.map(sample => sample.hold)
  for i in 1..found.size { expect found[i].hold != found[i - 1].hold }
}

test "a trace shows each peck once, and starts afresh when its bird has been in the box" {
  var watched = Toy(), scope = Scope()
  _ = watched.hang(:ruby, 0, 0)
  watched.flick(:ruby)
  for _ in 0..1000 {
    watched.step()
    scope.take_samples(watched)
  }

  expect scope.trace(:ruby).count(sample => sample.has_pecked) == 3
  expect watched.bird(:ruby).tape.total == 3
  watched.put_away(:ruby)
  step_ticks(edit watched, 5)
  scope.take_samples(watched)
  expect scope.trace(:ruby).is_empty()
}
