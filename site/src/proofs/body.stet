// What the claims in body.stet are written with, and then their lemmas.
part of body

// Whether it has had one flick from rest, and nothing since. Each tuning has just one such pose.
pub spec fn Body.is_just_flicked_from_rest(self) -> Bool { identical(self, flicked(Body(@tuning))) }

// What a body comes to when it's flicked.
pub fn flicked(take body: Body) -> Body {
  body.flick()
  body
}

// The rule of the collar: a jammed one is at a stop, and one that's at a stop has the grip for its
// load, to within a nanonewton. A collar has no grip unless it's tilted onto the pole.
pub spec fn Body.is_held_truly(self, finish: Finish) -> Bool {
  now = @collar(finish)
  grip = if @lean.abs() > @tuning.play() { now.grip() } else { 0.0 }
  (if now.is_jammed() { @motion.speed == 0.0 })
    and (if @motion.speed == 0.0 { not (@load.abs() - grip > 1e-9) })
}

// Whether the collar is too straight to touch the pole. The bounds on the motion keep rounding
// small, and are over four times what any bird has been seen to reach.
pub spec fn Body.is_loose(self) -> Bool {
  @lean.abs() <= @tuning.play() and @motion.speed.abs() <= 100.0 and @motion.swing.abs() <= 200.0
}

// Whether it has sped up downward, over one tick, at 7 m/s² or more. The drag on a fast swing can
// take the rest of gravity.
pub spec fn Body.has_fallen_from(self, before: Body) -> Bool {
  @motion.speed >= before.motion.speed + 0.0035
}

// `is_held_truly` takes the grip as it's worked out, so this ties the grip to friction. However a
// bird is tuned, bare wood and wax can hold it as it hangs at rest, and oil can't.
pub proof fn only_oil_lets_go(tuning: Tuning, finish: Finish) {
  claim Body(tuning).collar(finish).is_jammed() == (finish != :oiled)
}

// Turning a speed into a load and back loses next to nothing, and a downward push only adds to it.
proof fn loose_collar_keeps_its_speed(now: Collar, speed: F64, give: F64, push: F64) {
  require 0.01 <= give <= 1.0, identical(now.load, speed / give + push)

  claim if now.lean.abs() <= now.play and speed.abs() <= 101.0 and push >= 0.0 {
    now.slip() * give >= speed - 0.000001
  }

  if now.lean.abs() <= now.play and speed.abs() <= 101.0 and push >= 0.0 {
    prove now.load >= speed / give
    prove now.slip() >= speed / give
    prove now.slip() * give >= speed / give * give
  }
}

proof fn rounding_is_small(before: F64, free: F64, after: F64) {
  claim if before.abs() <= 100.0 and before + 0.00351 <= free <= 101.0 {
    free.abs() <= 101.0 and (if after >= free - 0.000001 { after >= before + 0.0035 })
  }
}

// While the collar is straight, only drag twists the bird, and neither end of it is on the pole.
proof fn loose_spring_is_slack(body: Body, finish: Finish) {
  claim if body.is_loose() {
    (body.collar(finish).spring_torque() + drag(body.motion.swing)).abs() <= 0.00127
      and deepest_lean < body.lean < tail_lean
  }
}

proof fn drag_takes_little(tuning: Tuning, speed: F64, torque: F64) {
  spec masses = tuning.masses()
  spec change = -torque * tick_seconds / masses.free_inertia()
  claim if speed.abs() <= 100.0 and torque.abs() <= 0.00127 {
    speed + 0.00351
      <= speed + gravity * tick_seconds - change * masses.moment / masses.total
      <= 101.0
  }
}
