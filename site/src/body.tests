const plain = Tuning { spring: 40, weight: 3, gap: 8 }

// Steps a body on an endless pole, and returns how many meters it fell.
fn step_ticks(edit body: Body, finish: Finish, ticks: Int) -> F64 {
  var fallen = 0.0
  for _ in 0..ticks {
    fallen += body.motion.speed * tick_seconds
    body.rock()
    body.accelerate(finish, 0.0)
  }

  fallen
}

// The energy of its motion and its spring, less what its center has lost in height.
fn energy(body: Body, fallen: F64) -> F64 {
  Masses { total, moment, inertia } = body.tuning.masses()
  Motion { speed, swing } = body.motion
  bend = max(body.lean.abs() - body.tuning.play(), 0.0)
  moving = total * speed * speed + 2.0 * moment * speed * swing + inertia * swing * swing
  (moving + body.tuning.stiffness() * bend * bend) / 2.0
    - gravity * (total * fallen + moment * body.lean)
}

test "a bird that's left alone hangs where it is, unless the pole is oiled" (tuning: Tuning) {
  for finish in Finish.all {
    var body = Body(tuning)
    fallen = step_ticks(edit body, finish, 400)
    expect body.collar(finish).is_jammed() == (finish != :oiled)
    expect if finish == :oiled { fallen > 0.005 } else { fallen == 0.0 }
  }
}

test "a bird whose collar is straight falls as a stone does" {
  var body = Body { ..Body(plain), lean: 0.0 }
  expect step_ticks(edit body, :bare, 1000).is_near(9.81 * 0.5 * 0.5 / 2.0, 0.002)
}

test "a flicked bird keeps itself rocking by falling" {
  var body = Body(plain)
  body.flick()
  _ = step_ticks(edit body, :bare, 10 * ticks_a_second)
  expect 0.03 < step_ticks(edit body, :bare, ticks_a_second) < 0.08
}

test "a bird that's barely touched never frees its collar, and comes to rest" {
  var body = Body { ..Body(plain), motion: Motion { swing: 1.0 } }
  expect step_ticks(edit body, :bare, 3 * ticks_a_second) == 0.0
  expect body.motion.swing.abs() < 0.01 and body.lean.is_near(Body(plain).lean, 0.001)
}

test "all of a bird's energy comes from the flick and the fall" (tuning: Tuning, finish: Finish) {
  var body = Body(tuning), fallen = 0.0
  body.flick()
  at_start = energy(body, 0.0)
  for _ in 0..10 {
    fallen += step_ticks(edit body, finish, 200)
    expect energy(body, fallen) < at_start
    expect deepest_lean <= body.lean <= tail_lean
  }
}

test "flicking twice is no harder than flicking once" {
  var once = Body(plain)
  once.flick()
  var twice = copy once
  twice.flick()
  expect twice == once
}

test "a pecking bird is never taken to be asleep, even at the end of a swing" {
  var body = Body(plain)
  expect body.is_asleep()
  body.flick()
  for _ in 0..2 * ticks_a_second {
    _ = step_ticks(edit body, :bare, 1)
    expect not body.is_asleep()
  }
}
