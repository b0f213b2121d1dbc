// The three things that can be changed on a bird, and what they come to in SI units.
import ./collar

// The spring's stiffness, in millinewton meters for each radian.
pub type Spring = Int where 20 <= it <= 100

// The number of washers on the bird, which weigh a gram each.
pub type Weight = Int where 0 <= it <= 8

// How much wider the collar's bore is than the pole, in tenths of a millimeter.
pub type Gap = Int where 2 <= it <= 16

pub data Tuning { spring: Spring, weight: Weight, gap: Gap }

pub fn Tuning.stiffness(self) -> F64 { F64(@spring) / 1000.0 }

// The tilt at which the collar's rims meet the pole.
pub fn Tuning.play(self) -> F64 {
  // Each tenth of a millimeter, across a collar that's 10 mm tall, is a hundredth of a radian.
  claim (result - F64(@gap) / 100.0).abs() <= 1e-12

  F64(@gap) / 10_000.0 / collar.height
}

const collar_mass = 0.001
const wood_mass = 0.010

// How far each part's center is from the pole, and its radius of gyration about that center.
const wood_reach = 0.028
const wood_radius = 0.036
const washer_reach = 0.030
const washer_radius = 0.012

// A bird and its collar: their mass, and its first and second moments about the collar.
pub data Masses { total: F64, moment: F64, inertia: F64 }

pub fn Tuning.masses(self) -> Masses {
  washers = F64(@weight) / 1000.0
  Masses {
    total: collar_mass + wood_mass + washers,
    moment: wood_mass * wood_reach + washers * washer_reach,
    inertia: wood_mass * (wood_reach * wood_reach + wood_radius * wood_radius)
      + washers * (washer_reach * washer_reach + washer_radius * washer_radius),
  }
}

// The mass that a push on the collar meets. It's less than the total, since the bird lags behind.
pub fn Masses.felt_at_collar(self) -> F64 { @total - @moment * @moment / @inertia }

// The inertia that a twist on the bird meets while the collar is free to slide.
pub fn Masses.free_inertia(self) -> F64 { @inertia - @moment * @moment / @total }
