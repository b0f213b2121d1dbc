import ./body { ticks_a_second }
import ./helpers/ticking { run_out }
import ./pole { millimeter }
import ./run { Completion }

// Each bird is given with its pole, counted from 0, and how many millimeters down it hangs.
fn hung(birds: [(Name, Size, Int)], tuning: Tuning? = none) -> Timed {
  var timed = Timed(Toy())
  for (name, on, depth) in birds {
    timed.retune(name, tuning else name.as_made)
    _ = timed.hang(name, on, depth * millimeter)
  }

  timed
}

fn step_ticks(edit timed: Timed, ticks: Int) {
  for _ in 0..ticks { timed.step() }
}

test "a quick drop is timed, and a bird that sticks has stalled" {
  (tuning, ending) = each(
    (
      Tuning { spring: 100, weight: 8, gap: 15 },
      run.Ending.completed(Completion { hundredths: 62, pecks: 2 }),
    ),
    (Tuning { spring: 70, weight: 8, gap: 13 }, run.Ending.stalled(80)),
  )
  var timed = hung([(:ruby, 0, 0)], tuning: tuning)
  timed.flick(:ruby)
  expect run_out(edit timed)
    == [Run { bird: :ruby, tuning, finish: :bare, from: 0, is_shared: false, ending }]
}

test "a bird stalls two seconds after its last millimeter, though the toy is still going" {
  var timed = hung([(:ruby, 0, 0), (:tock, 0, 160), (:bruno, 1, 0)])
  timed.flick(:ruby)
  timed.flick(:bruno)
  var gained = (0, 0)
  while timed.stopwatch_of(:ruby) is :running(_) {
    timed.step()
    depth = timed.toy.poles[0].riders[0].depth
    if depth >= gained.0 + millimeter { gained = (depth, timed.toy.tick) }
  }

  expect timed.toy.tick == gained.1 + 4000 and not timed.toy.is_still()
  expect timed.take_ended().map(done => done.ending) == [:stalled(72)]
}

test "no run starts for a bird that's down, boxed, held or only sliding" {
  var timed = hung([(:ruby, 0, 440), (:pip, 0, 352), (:dash, 1, 0), (:olive, 2, 0), (:tock, 3, 0)])
  timed.pick_up(:tock)
  for name in [Name.ruby, Name.pip, Name.hush, Name.tock] { timed.flick(name) }
  timed.turn_over(1)
  timed.refinish(2, :oiled)
  expect Name.all.all(name => timed.stopwatch_of(name) == :unused)
    and run_out(edit timed).is_empty()
}

// Dash is on the first pole.
fn handle(edit timed: Timed, handling: Handling) {
  match handling {
    :picked_up => timed.pick_up(:dash)
    :moved => _ = timed.hang(:dash, 0, 0)
    :boxed => timed.put_away(:dash)
    :retuned => timed.retune(:dash, Name.ruby.as_made)
    :refinished => timed.refinish(0, :waxed)
    :flicked => timed.flick(:dash)
    :turned => timed.turn_over(0)
  }
}

test "each way of handling a running bird scraps its run, and no other bird's" {
  handling = each(Handling.all)
  var timed = hung([(:dash, 0, 0), (:pip, 1, 300)])
  timed.flick(:dash)
  timed.flick(:pip)
  step_ticks(edit timed, 400)
  other = timed.stopwatch_of(:pip)
  handle(edit timed, handling)
  expect timed.stopwatch_of(:pip) == other and timed.take_ended().is_empty()
  if handling is :flicked | :turned {
    expect timed.stopwatch_of(:dash) is :running(fresh)
      and fresh.start.tick == 400
      and fresh.cut_in == handling
  } else {
    expect timed.stopwatch_of(:dash) == :scrapped(handling)
    expect run_out(edit timed).map(done => done.bird) == [:pip]
  }
}

test "a turn that leaves a running bird down scraps its run, and starts none" {
  var timed = hung([(:dash, 0, 0)])
  timed.flick(:dash)
  timed.turn_over(0)
  expect timed.stopwatch_of(:dash) == :scrapped(:turned) and run_out(edit timed).is_empty()
}

test "a refused move, or a setting that changes nothing, scraps no run" {
  var timed = hung([(:ziggy, 1, 0)])
  for name in Name.all[..6] { _ = timed.hang(name, 0, 0) }
  timed.flick(:ziggy)
  before = timed.stopwatch_of(:ziggy)
  expect not timed.hang(:ziggy, 0, 0)
  timed.retune(:ziggy, Name.ziggy.as_made)
  timed.refinish(1, :bare)
  expect timed.stopwatch_of(:ziggy) == before
}

test "a pole has been shared though the visitor left before the next tick" {
  var timed = hung([(:dash, 0, 0)])
  timed.flick(:dash)
  _ = timed.hang(:pip, 0, 300 * millimeter)
  timed.put_away(:pip)
  expect run_out(edit timed).map(done => done.is_shared) == [true]
}

test "hanging a bird just beneath a running one completes its run there and then" {
  var timed = hung([(:dash, 0, 352)])
  timed.flick(:dash)
  _ = timed.hang(:pip, 0, 440 * millimeter)
  expect timed.take_ended().map(done => done.ending)
    == [:completed(Completion { hundredths: 0, pecks: 0 })]
}

// Each is hard against a sleeper or a bird that is, so none gains a millimeter.
test "runs that end together go in by pole number, lowest bird first" {
  var timed = hung(
    [
      (:pip, 0, 0), (:bruno, 0, 88), (:tock, 0, 176), (:dash, 1, 0), (:hush, 1, 88), (:ruby, 2, 0),
      (:olive, 2, 88),
    ],
    tuning: Tuning { spring: 100, weight: 0, gap: 2 },
  )
  for name in Name.all[..4] { timed.flick(name) }
  while timed.ended.is_empty() { timed.step() }
  expect timed.take_ended().map(done => done.bird) == [:bruno, :pip, :dash, :ruby]
}

fn places(runs: [Run]) -> List<(Name, Int?)> {
  runs.map(done => (done.bird, done.placing()?.place))
}

fn shown_places(timed: Timed) -> List<Int?> {
  List.filled_by(4, which => timed.placing_on(which)?.place)
}

// Dash takes 5.47 s, Ziggy 7.19 s and Pip 9.07 s.
fn three_racers() -> Timed {
  var timed = hung([(:dash, 0, 0), (:ziggy, 1, 0), (:pip, 2, 0)])
  for name in Name.all { timed.flick(name) }
  timed
}

test "equal times share a place, and the next place is skipped" {
  var timed = hung([(:ruby, 0, 0), (:pip, 1, 0)], tuning: Name.ruby.as_made)
  _ = timed.hang(:bruno, 2, 0)
  for name in Name.all { timed.flick(name) }
  expect places(run_out(edit timed)) == [(:ruby, 1), (:pip, 1), (:bruno, 3)]
  expect shown_places(timed) == [1, 1, 3, none]
}

test "a bird isn't racing if it starts a tick late, a millimeter down or in company" {
  var timed = hung([(:dash, 0, 0), (:ziggy, 1, 1), (:pip, 2, 0), (:tock, 2, 440), (:olive, 3, 0)])
  for name in [Name.dash, Name.dash, Name.ziggy, Name.pip] { timed.flick(name) }
  timed.step()
  timed.flick(:olive)
  ended = run_out(edit timed)
  expect ended.size == 4 and ended.all(done => done.placing() is none)
}

test "a racer whose pole is shared gets no place, and doesn't count against the others" {
  var timed = three_racers()
  _ = timed.hang(:ruby, 0, 440 * millimeter)
  expect places(run_out(edit timed)) == [(:dash, none), (:ziggy, 1), (:pip, 2)]
}

test "the last racer left still gets its place" {
  var timed = three_racers()
  timed.put_away(:dash)
  timed.put_away(:ziggy)
  expect places(run_out(edit timed)) == [(:pip, 1)]
}

test "a winner still counts once it has set off again, and two races don't mix" {
  var timed = three_racers()
  step_ticks(edit timed, 6 * ticks_a_second)
  _ = timed.hang(:olive, 3, 0)
  timed.flick(:olive)
  timed.turn_over(0)
  expect shown_places(timed) == [none, none, none, none]
  expect places(run_out(edit timed))
    == [(:dash, 1), (:ziggy, 2), (:pip, 3), (:dash, 1), (:olive, 2)]
}

test "a place stays on its pole until its bird is moved or starts again" {
  handling = each(Handling.all)
  var timed = three_racers()
  _ = run_out(edit timed)
  handle(edit timed, handling)
  is_kept = handling is :retuned | :refinished | :flicked
  expect shown_places(timed) == [if is_kept { 1 } else { none }, 2, 3, none]
}

test "lining up scraps the runs, clears the results and places, and keeps what has ended" {
  var timed = three_racers()
  step_ticks(edit timed, 6 * ticks_a_second)
  timed.retune(:pip, Name.ruby.as_made)
  timed.line_up()
  expect timed.stopwatch_of(:dash) == :unused and shown_places(timed) == [none, none, none, none]
  expect timed.stopwatch_of(:ziggy) == :scrapped(:moved)
    and timed.stopwatch_of(:pip) == :scrapped(:retuned)
  expect places(run_out(edit timed)) == [(:dash, 1)]
}

test "a race that's lined up in mid-peck comes out the same, with or without a wait" {
  var timed = three_racers(), undisturbed = three_racers()
  step_ticks(edit timed, 6 * ticks_a_second)
  while not timed.toy.bird(:pip).body.is_beak_on_pole() { timed.step() }
  _ = timed.take_ended()
  timed.line_up()
  step_ticks(edit timed, each(0, 1, 400, 60 * ticks_a_second))
  for name in Name.all { timed.flick(name) }
  expect run_out(edit timed) == run_out(edit undisturbed)
}

// What can happen to Dash at the top of the first pole, before the flick that counts.
type Fidget = flick | retune(Tuning) | refinish(Finish) | turn_twice | wait(u8)

test "a bird that's flicked at the top runs as one that was hung there, whatever it was doing" (
  fidgets: [Fidget; 6],
) {
  var timed = hung([(:dash, 0, 0)])
  for fidget in fidgets {
    match fidget {
      :flick => timed.flick(:dash)
      :retune(tuning) => timed.retune(:dash, tuning)
      :refinish(finish) => timed.refinish(0, finish)
      :turn_twice => for _ in 0..2 { timed.turn_over(0) }
      :wait(ticks) => for _ in 0..ticks {
        if timed.toy.poles[0].riders[0].depth < millimeter / 2 { timed.step() }
      }
    }
  }

  (on, marks) = (copy timed.toy.poles[0], copy timed.toy.bird(:dash).tape)
  var fresh = Timed(Toy())
  fresh.refinish(0, on.finish)
  fresh.retune(:dash, on.riders[0].bird.body.tuning)
  _ = fresh.hang(:dash, 0, on.riders[0].depth)
  fresh.flick(:dash)
  _ = timed.take_ended()
  timed.flick(:dash)
  expect on.riders[0].depth < millimeter and timed.toy.bird(:dash).tape == marks
  expect run_out(edit timed) == run_out(edit fresh)
}
