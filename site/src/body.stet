// How a bird rocks on its spring, and how that works its collar.
//
// A body has two freedoms: the collar slides, and the bird leans. A positive lean lowers its tail,
// and a negative one brings its beak to the pole. Nothing here tells it to peck. Each time that the
// collar passes through straight it drops a little, and the jolt of jamming again feeds the swing.
import ./collar { Collar, Finish }
import ./tuning { Masses, Tuning }

part proofs/body

pub const ticks_a_second = 2000
pub const tick_seconds = 1.0 / F64(ticks_a_second)
pub const gravity = 9.81

// The claims give their times in ticks, so they rest on this.
claim ticks_a_second == 2000 and tick_seconds == 0.0005

// The leans at which the beak and the tail meet the pole.
pub const beak_lean = -0.178
pub const tail_lean = 0.7

// The beak can sink a twentieth of a millimeter into the wood. When another bird smothers its
// bounce, it mostly trembles there without coming clear. The tape allows for when it does.
const deepest_lean = -0.18

// Wood comes back off the pole with this share of its speed, unless it arrives very slowly.
const bounce = 0.75
const slowest_bounce = 1.0

// The spring loses a little to the air, and a little to rubbing, which at last brings it to rest.
const air_drag = 0.000006
const rubbing_torque = 0.00006

// A flick is hard enough to bend the spring by this many radians.
const flick_reach = 0.3

// How fast the collar is going down, and how fast the lean is growing.
pub data Motion { speed: F64 = 0.0, swing: F64 = 0.0 }

pub data Body { tuning: Tuning, lean: F64, motion: Motion = Motion {}, load: F64 }

// A body that hangs still, with its spring bent just enough to bear it.
pub fn Body.new(tuning: Tuning) -> Body {
  claim result.lean >= 0.0

  masses = tuning.masses()
  sag = masses.moment * gravity / tuning.stiffness()
  Body { tuning, lean: tuning.play() + sag, load: masses.total * gravity }
}

pub fn Body.collar(self, finish: Finish) -> Collar {
  Collar { lean: @lean, play: @tuning.play(), stiffness: @tuning.stiffness(), finish, load: @load }
}

pub fn Body.is_beak_on_pole(self) -> Bool { @lean <= beak_lean }

// Whether it's moving too slowly to see.
pub fn Body.is_quiet(self) -> Bool { @motion.speed.abs() < 0.0001 and @motion.swing.abs() < 0.05 }

// Whether it hangs at rest, and isn't only pausing at the end of a swing.
pub fn Body.is_asleep(self) -> Bool { @is_quiet() and (@lean - Body(@tuning).lean).abs() < 0.01 }

pub fn Body.flick(edit self) {
  claim not @is_quiet()

  @motion.swing = flick_reach * (@tuning.stiffness() / @tuning.masses().inertia).sqrt()
}

// Leans on for one tick, as far as the pole allows.
pub fn Body.rock(edit self) {
  @lean = (@lean + @motion.swing * tick_seconds).clamp(deepest_lean, tail_lean)
}

// The speed that the collar gains in a tick from each newton that's left to move it.
pub fn Body.give(self) -> F64 {
  claim 0.01 <= result <= 1.0

  tick_seconds / @tuning.masses().felt_at_collar()
}

// The force that would stop the collar within this tick, if no other bird were touching it.
pub fn Body.own_load(self, finish: Finish) -> F64 { @coasting(finish).speed / @give() }

// Works out the motion for the next tick, given how hard the birds around it `push` it down.
pub fn Body.accelerate(edit self, finish: Finish, push: F64) {
  claim @is_held_truly(finish)
  claim if (old self).is_loose() and push >= 0.0 { @has_fallen_from(old self) }

  free = @coasting(finish)
  @load = @own_load(finish) + push
  speed = speed_from(@collar(finish).slip(), @give())
  proof loose_collar_keeps_its_speed(@collar(finish), free.speed, @give(), push)
  proof rounding_is_small(@motion.speed, free.speed, speed)

  // When the collar is checked, the bird carries on downward. This is what keeps the toy going.
  masses = @tuning.masses()
  swing = free.swing + (free.speed - speed) * masses.moment / masses.inertia
  @motion = Motion { speed, swing }
}

fn speed_from(force: F64, give: F64) -> F64 {
  proved require 0.01 <= give <= 1.0
  claim if force == 0.0 { result == 0.0 }
  claim if force.abs() > 1e-9 { result != 0.0 }

  force * give
}

// The motion that one tick of gravity and the spring would leave, on a pole with no friction.
fn Body.coasting(self, finish: Finish) -> Motion {
  claim if @is_loose() { @motion.speed + 0.00351 <= result.speed <= 101.0 }

  masses = @tuning.masses()
  torque = @collar(finish).spring_torque() + drag(@motion.swing)
  falling = Motion { ..@motion, speed: @motion.speed + gravity * tick_seconds }
  free = falling.twisted(-torque * tick_seconds / masses.free_inertia(), masses)
  proof loose_spring_is_slack(self, finish)
  proof drag_takes_little(@tuning, @motion.speed, torque)

  is_striking = if free.swing < 0.0 { @lean <= deepest_lean } else { @lean >= tail_lean }
  if not is_striking { return free }
  rebound = if free.swing.abs() > slowest_bounce { bounce } else { 0.0 }
  free.twisted(-(1.0 + rebound) * free.swing, masses)
}

// Changes the swing, and moves the collar the other way so that no momentum is made.
fn Motion.twisted(self, change: F64, masses: Masses) -> Motion {
  Motion { speed: @speed - change * masses.moment / masses.total, swing: @swing + change }
}

// The rubbing fades out near rest, so that it can't reverse a swing.
fn drag(swing: F64) -> F64 {
  claim if swing.abs() <= 200.0 { result.abs() <= 0.00127 }

  air_drag * swing + rubbing_torque * swing / (swing.abs() + 0.1)
}
