// A collar is a short tube that's a little wider than its pole. Straight, it touches nothing.
// Tilted as far as its gap allows, two opposite rims bite the pole, and their friction can jam it.
//
// Angles are in radians, forces in newtons and lengths in meters. A positive force points down.

pub const height = 0.010

// What a pole is coated with, and the coefficient of friction between that and a collar.
pub table Finish | label: Str | friction: F64 {
  bare           | "Bare"     | 0.7
  waxed          | "Waxed"    | 0.35
  oiled          | "Oiled"    | 0.15
}

// A collar at one instant.
pub data Collar {
  // How far the bird leans. The collar follows as far as it can, and the spring takes up the rest.
  lean: F64,

  // The tilt, either way, at which the rims meet the pole.
  play: F64,

  // The spring's torque for each radian that it's bent.
  stiffness: F64,
  finish: Finish,

  // The force that friction would have to bear to keep the collar still.
  load: F64,
}

pub fn Collar.tilt(self) -> F64 {
  if @lean > @play { @play } else if @lean < -@play { -@play } else { @lean }
}

// Whether the rims are pressed against the pole.
pub fn Collar.is_wedged(self) -> Bool { @lean.abs() > @play }

pub fn Collar.spring_torque(self) -> F64 { @stiffness * (@lean - @tilt()) }

// The most friction that the pole can give. The two rims are a collar's height apart, and between
// them they resist all of the spring's torque.
pub fn Collar.grip(self) -> F64 {
  claim not (result < 0.0)

  if not @is_wedged() { return 0.0 }
  rim_force = @spring_torque().abs() / height
  2.0 * rim_force * @finish.friction
}

pub fn Collar.is_jammed(self) -> Bool { @is_wedged() and @load.abs() <= @grip() }

// The part of a load that's left over when friction has borne all that it can.
pub fn excess(load: F64, grip: F64) -> F64 {
  claim if load.abs() - grip > 1e-9 { result.abs() > 1e-9 }

  if not (load.abs() > grip) { return 0.0 }
  beyond = load.abs() - grip
  if load > 0.0 { beyond } else { -beyond }
}

// The force that's left to move the collar.
pub fn Collar.slip(self) -> F64 {
  // A load is held only by a collar that's tilted onto the pole and has the grip for it.
  claim if result == 0.0 and @load.abs() > 0.0 and @grip() >= 0.0 {
    @lean.abs() > @play and @load.abs() <= @grip()
  }

  claim if @is_jammed() { result == 0.0 }

  // Nothing slows a collar that isn't tilted onto the pole.
  claim if @lean.abs() <= @play and @load.is_finite() { result == @load }

  excess(@load, @grip())
}
