// Lemmas for the claims in body.stet.
part of body

// Turning a speed into a load and back loses next to nothing, and a downward push only adds to it.
proof fn loose_collar_keeps_its_speed(now: Collar, speed: F64, give: F64, push: F64) {
  require 0.01 <= give <= 1.0, identical(now.load, speed / give + push)

  claim if now.lean.abs() <= now.play and speed.abs() <= 101.0 and push >= 0.0 {
    now.slip() * give >= speed - 0.000001
  }

  if now.lean.abs() <= now.play and speed.abs() <= 101.0 and push >= 0.0 {
    prove now.load >= speed / give
    prove now.slip() >= speed / give
    prove now.slip() * give >= speed / give * give
  }
}

proof fn rounding_is_small(before: F64, free: F64, after: F64) {
  claim if before.abs() <= 100.0 and before + 0.00351 <= free <= 101.0 {
    free.abs() <= 101.0 and (if after >= free - 0.000001 { after >= before + 0.0035 })
  }
}

// While the collar is straight, only drag twists the bird, and neither end of it is on the pole.
proof fn loose_spring_is_slack(body: Body, finish: Finish) {
  claim if body.is_loose() {
    (body.collar(finish).spring_torque() + drag(body.motion.swing)).abs() <= 0.00127
      and deepest_lean < body.lean < tail_lean
  }
}

proof fn drag_takes_little(tuning: Tuning, speed: F64, torque: F64) {
  spec masses = tuning.masses()
  spec change = -torque * tick_seconds / masses.free_inertia()
  claim if speed.abs() <= 100.0 and torque.abs() <= 0.00127 {
    speed + 0.00351
      <= speed + gravity * tick_seconds - change * masses.moment / masses.total
      <= 101.0
  }
}
