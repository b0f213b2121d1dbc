// Where the parts of a bird are drawn, in millimeters from the middle of its collar. The bird is to
// the right of the pole, and y points down.
import ./body { beak_lean, tail_lean }
import ./collar { Collar }
import ./tuning { Spring }

pub const pole_radius = 4.0

pub data Point { x: F64, y: F64 }
pub Point is vector

pub fn Point.in_path(self) -> Text { "{@x.to_fixed(2)} {@y.to_fixed(2)}" }

pub fn Point.rotated(self, angle: F64, about: Point = Point { x: 0.0, y: 0.0 }) -> Point {
  Point { x, y } = self - about
  about + Point { x: x * angle.cos() - y * angle.sin(), y: x * angle.sin() + y * angle.cos() }
}

// The bird leans about the root of its spring, and the spring's other end is in its breast.
pub const pivot = Point { x: 7.5, y: 0.0 }
const breast = Point { x: 22.5, y: 0.0 }

// The tips are worked back from where they meet the pole, so the picture agrees with the physics.
pub const peck_point = Point { x: pole_radius, y: -27.5 }
pub const beak_tip = peck_point.rotated(-beak_lean, about: pivot)
pub const tail_tip = Point { x: pole_radius, y: 42.0 }.rotated(-tail_lean, about: pivot)

pub fn leaning(lean: F64) -> Text { "rotate({lean.to_degrees().to_fixed(2)} {pivot.in_path()})" }

// A zigzag that leaves the collar square on and bends to the bird. A softer spring has more turns.
pub fn coil(now: Collar, spring: Spring) -> Text {
  from = pivot.rotated(now.tilt())
  bend = (pivot + (breast - pivot) * 0.3).rotated(now.tilt())
  to = breast.rotated(now.lean, about: pivot)
  corners = 2 * (9 - spring / 20)

  var path = "M {from.in_path()}"
  for corner in 0..corners {
    along = (F64(corner) + 0.5) / F64(corners)
    middle = between(between(from, bend, along), between(bend, to, along), along)
    across = Point { x: 0.0, y: if corner % 2 == 0 { -2.3 } else { 2.3 } }
    path.add(" L {(middle + across.rotated(now.lean * along)).in_path()}")
  }

  "{path} L {to.in_path()}"
}

fn between(from: Point, to: Point, along: F64) -> Point { from + (to - from) * along }
