import ./bird { Name }
import ./body { ticks_a_second }
import ./helpers/ticking
import ./scenes { Scene }

// A pole with birds hung as near as they'll go to these depths, in millimeters.
fn pole_with(birds: [(Name, Int)]) -> Pole {
  var pole = Pole()
  for (name, depth) in birds {
    if pole.spot_near(depth * millimeter) is some(spot) { pole.hang(Bird(name), spot) }
  }

  pole
}

fn layout(pole: Pole) -> List<(Name, Int)> {
  pole.riders.map(rider => (rider.bird.name, rider.depth / millimeter))
}

test "a bird hangs where it's put, or at the nearer end if that's off the pole" {
  expect layout(pole_with([(:ruby, 200), (:pip, -50), (:dash, 900)]))
    == [(:pip, 0), (:ruby, 200), (:dash, 440)]
}

test "a bird that's put onto another goes just above or below it, whichever is nearer" {
  expect layout(pole_with([(:ruby, 200), (:pip, 190)])) == [(:pip, 112), (:ruby, 200)]
  expect layout(pole_with([(:ruby, 200), (:pip, 210)])) == [(:ruby, 200), (:pip, 288)]
  expect layout(pole_with([(:ruby, 50), (:pip, 0)])) == [(:ruby, 50), (:pip, 138)]
}

test "six birds fill a pole, and three can if they're badly spaced" {
  expect pole_with(Name.all.map(name => (name, 0))).riders.size == 6
  expect pole_with([(:ruby, 50), (:pip, 220), (:dash, 390)]).spot_near(0) is none
}

test "turning a pole over puts the last bird first, and twice puts them all back" {
  var pole = pole_with([(:ruby, 30), (:pip, 200), (:dash, 440)])
  pole.turn_over()
  expect layout(pole) == [(:dash, 0), (:pip, 240), (:ruby, 410)] and pole.is_turned
  pole.turn_over()
  expect layout(pole) == [(:ruby, 30), (:pip, 200), (:dash, 440)] and not pole.is_turned
}

test "taking a bird off leaves the others where they were" {
  var pole = pole_with([(:ruby, 30), (:pip, 200), (:dash, 440)])
  expect pole.take_off(1).name == :pip
  expect layout(pole) == [(:ruby, 30), (:dash, 440)]
}

test "a bird is at the top until it's a whole millimeter down" {
  expect [0, 999_999, 1_000_000].map(depth => is_at_top(height_of(depth))) == [true, true, false]
}

test "a pole has run down when all of its birds are piled on the stand" {
  expect pole_with([(:ruby, 440), (:pip, 352)]).has_run_down()
  expect not pole_with([(:ruby, 440), (:pip, 350)]).has_run_down()
  expect not Pole().has_run_down()
  expect not pole_with(Name.all.map(name => (name, 0))).has_run_down()
}

fn step_ticks(edit pole: Pole, ticks: Int) {
  for tick in 1..=ticks { pole.step(tick) }
}

test "a flicked bird pecks its way to the stand, and comes to rest there" {
  var pole = pole_with([(:ruby, 0)])
  pole.flick(0)
  step_ticks(edit pole, 20 * ticks_a_second)
  Rider { bird, depth } = pole.riders[0]
  expect travel - depth < millimeter / 10 and bird.body.motion.swing.abs() < 0.01
  expect 50 <= bird.tape.total <= 60
}

test "a quick bird catches a slow one, and then they come down together" {
  var pole = pole_with([(:dash, 0), (:bruno, 150)])
  pole.flick(0)
  pole.flick(1)
  step_ticks(edit pole, 4 * ticks_a_second)
  expect pole.room_above(1) < 10 * millimeter

  // Alone, Dash would be 320 mm down by now, and Bruno 266.
  expect pole.riders[0].depth < 250 * millimeter and pole.riders[1].depth > 270 * millimeter
}

test "a bird that hangs still holds up the one that lands on it" {
  var pole = pole_with([(:ruby, 0), (:tock, 150)])
  pole.flick(0)
  step_ticks(edit pole, 8 * ticks_a_second)
  expect layout(pole) == [(:ruby, 62), (:tock, 150)]
}

// The ticks of the lower bird's marks, when two are flicked and the upper one catches up.
fn marks_when_struck(
  upper: Name,
  lower: Name,
  depth: Int,
  finish: Finish,
  seconds: Int,
) -> List<Int> {
  var pole = pole_with([(upper, 0), (lower, depth)])
  pole.finish = finish
  pole.flick(0)
  pole.flick(1)
  step_ticks(edit pole, seconds * ticks_a_second)
  pole.riders[1].bird.tape.marks.map(mark => mark.tick)
}

// Each of these beaks comes off the wood by 0.003 to 0.4 mm, and is back on it at the given tick.
test "a peck that rattles as another bird lands is marked once" {
  (upper, lower, depth, finish, again) = each(
    (Name.ziggy, Name.tock, 110, Finish.bare, 1089),
    (Name.ziggy, Name.bruno, 210, Finish.bare, 7740),
    (Name.ruby, Name.tock, 90, Finish.waxed, 3499),
    (Name.ziggy, Name.dash, 220, Finish.oiled, 1214),
  )
  near = marks_when_struck(upper, lower, depth, finish, 4).filter(tick => (tick - again).abs() < 60)
  expect near.size == 1 and near[0] < again
}

// In "Catching up", Pip lands on Tock just as Tock pecks.
test "a peck whose bounce is smothered by another bird is marked once" {
  var chase = Scene.chase.set_up().toy
  ticking.step_ticks(edit chase, 8 * ticks_a_second)
  marks = chase.bird(:tock).tape.marks
  for i in 1..marks.size { expect marks[i].tick - marks[i - 1].tick > 20 }
}

test "a beak that bounces 1.6 mm clear and is knocked back 22 ms later is marked twice" {
  near = marks_when_struck(:ziggy, :ruby, 330, :oiled, 1).filter(tick => (tick - 1387).abs() < 60)
  expect near.size == 2 and near[1] == 1387
}

test "on an oiled pole, birds that nobody flicked slide into a pile on the stand" {
  var pole = pole_with([(:ruby, 0), (:pip, 100), (:bruno, 250)])
  pole.finish = :oiled
  step_ticks(edit pole, 5 * ticks_a_second)
  expect layout(pole) == [(:ruby, 264), (:pip, 352), (:bruno, 440)]
}

test "no collar stands still for 10 ms unless it jams or rests on something" (
  birds: [(Name, Tuning, u8)],
  finish: Finish,
) {
  var pole = pole_with(birds.map(((name, _, depth)) => (name, 2 * Int(depth))))
  pole.finish = finish
  for i in 0..pole.riders.size {
    pole.retune(i, birds[i].1)
    pole.flick(i)
  }

  var unexplained = List.filled(pole.riders.size, 0)
  for tick in 1..=1500 {
    depths = pole.riders.map(rider => rider.depth)
    pole.step(tick)
    for i, rider in pole.riders {
      is_propped = pole.room_above(i + 1) < 1000
      is_stuck = rider.depth == depths[i] and not rider.bird.body.collar(finish).is_jammed()
      unexplained[i] = if is_stuck and not is_propped { unexplained[i] + 1 } else { 0 }
      expect unexplained[i] < 20 and rider.bird.body.load.is_finite()

      // The proof that a straight collar falls covers speeds to 100 and swings to 200.
      expect rider.bird.body.motion.speed.abs() < 10.0
        and rider.bird.body.motion.swing.abs() < 100.0
    }
  }
}

test "each time that a pecking bird's collar is straight, it falls almost as a stone does" {
  var pole = pole_with([(:ruby, 0), (:tock, 300)]), straight_ticks = 0
  pole.flick(0)
  for tick in 1..=2000 {
    speed_before = pole.riders[0].bird.body.motion.speed
    pole.step(tick)
    now = pole.riders[0].bird.body
    if now.lean.abs() > 0.08 { continue }
    straight_ticks += 1
    expect ((now.motion.speed - speed_before) * 2000.0).is_near(9.81, 0.4)
  }

  expect straight_ticks > 200
}
