// Where the poles stand in the picture of the stage. Its unit is the millimeter.
import ./pole { millimeter }
import ./toy { pole_count }

pub const lane_width = 150.0
pub const width = lane_width * F64(pole_count)

// A pole has a stand at each end, and its bare length is between them.
pub const end_size = 22.0
pub const fender_reach = F64(pole.spacing) / F64(millimeter) / 2.0
pub const half_length = F64(pole.travel) / F64(millimeter) / 2.0 + fender_reach

const margin = 12.0
pub const middle = margin + end_size + half_length
pub const height = 2.0 * middle

pub fn pole_x(which: Size) -> F64 { (F64(which) + 0.5) * lane_width }

// How far below the middle of its pole a collar is.
pub fn collar_y(depth: Int) -> F64 { F64(depth - pole.travel / 2) / F64(millimeter) }

// A pole, and a depth that may be beyond its ends.
pub data Aim { pole: Size, depth: Int }

// What a point of the picture is aiming at. A near miss above or below still counts.
pub fn aim(x: F64, y: F64) -> Aim? {
  if not (0.0 <= x < width and -fender_reach <= y <= height + fender_reach) { return none }
  Aim {
    pole: (x / lane_width).floor().to_int_clamped(0, pole_count - 1),
    depth: ((y - middle) * F64(millimeter)).to_int_clamped(-pole.travel, pole.travel)
      + pole.travel / 2,
  }
}
