// How hard the collars on one pole press on each other, and on its ends. The fenders are felt, so
// they push without bouncing, and they can't pull.
//
// The search only proposes forces, and a proved check drops any that would act across an open gap.
// Whether a collar holds is decided by its own rule, and the pole keeps its birds apart whatever is
// found here.
import ./collar

// A collar as its neighbors feel it: its load and grip, and the speed it gains from a newton.
pub data Slider { load: F64, grip: F64, give: F64 }

// This is enough to settle a full pole of collars that have no grip.
const most_passes = 100
const settled_force = 1e-7

// A gap counts as shut if it's within this speed of closing, which is a micrometer in a tick.
const closing_slack = 0.002

// Returns the press across each gap: the one above each slider, and then the last one. The sliders
// are listed from the top down, and `closing` has the speed that would shut each gap within a tick.
pub fn settle(sliders: [Slider], closing: [F64]) -> List<F64> {
  require closing.size == sliders.size + 1

  claim result.size == closing.size
  claim every gap in 0..closing.size { is_borne_out(sliders, result, gap, closing[gap]) }

  checked(sliders, closing, proposed(sliders, closing))
}

// Drops each press that isn't borne out. That changes some speeds, so the rest are looked at again.
fn checked(sliders: [Slider], closing: [F64], take found: List<F64>) -> List<F64> {
  require found.size == closing.size == sliders.size + 1

  claim terminates

  var gap = 0
  while gap < found.size {
    decreases (found.count(press => press != 0.0), found.size - gap)
    invariant found.size == closing.size and 0 <= gap <= found.size
    invariant every above in 0..gap { is_borne_out(sliders, found, above, closing[above]) }

    if is_borne_out(sliders, found, gap, closing[gap]) {
      gap += 1
    } else {
      found[gap] = 0.0
      gap = 0
    }
  }

  found
}

// Whether a gap has no press, or else its sides push apart and still meet within the tick.
pub fn is_borne_out(sliders: [Slider], found: [F64], gap: Size, closing: F64) -> Bool {
  if found[gap] == 0.0 { return true }
  approach = speed(sliders, found, gap - 1) - speed(sliders, found, gap)
  found[gap] > 0.0 and approach >= closing - closing_slack
}

// A slider's speed under these presses.
pub fn speed(sliders: [Slider], presses: [F64], index: Int) -> F64 {
  response(sliders, presses, index).0
}

fn proposed(sliders: [Slider], closing: [F64]) -> List<F64> {
  var presses = List.filled(closing.size, 0.0)
  for _ in 0..most_passes {
    var change = 0.0
    for gap in 0..closing.size {
      press = better_press(sliders, presses, gap, closing[gap])
      change += (press - presses[gap]).abs()
      presses[gap] = press
    }

    if change < settled_force { break }
  }

  presses
}

// The press across one gap that would just stop its sides from overlapping, if no other changed.
fn better_press(sliders: [Slider], presses: [F64], gap: Size, closing: F64) -> F64 {
  (upper_speed, upper_give) = response(sliders, presses, gap - 1)
  (lower_speed, lower_give) = response(sliders, presses, gap)
  too_fast = upper_speed - lower_speed - closing
  max(presses[gap] + too_fast / (upper_give + lower_give), 0.0)
}

// A slider's speed under these presses, and its give. The ends of the pole have neither.
fn response(sliders: [Slider], presses: [F64], index: Int) -> (F64, F64) {
  if not (0 <= index < sliders.size) { return (0.0, 0.0) }
  Slider { load, grip, give } = sliders[index]
  (collar.excess(load + (presses[index] - presses[index + 1]), grip) * give, give)
}
