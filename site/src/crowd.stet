// How hard the collars on one pole press on each other, and on its ends. The fenders are felt, so
// they push without bouncing, and they can't pull.
//
// This only proposes forces. Whether a collar holds is decided by its own rule, and the pole keeps
// its birds apart whatever is found here.
import ./collar

// A collar as its neighbors feel it: its load and grip, and the speed it gains from a newton.
pub data Slider { load: F64, grip: F64, give: F64 }

// This is enough to settle a full pole of collars that have no grip.
const most_passes = 100
const settled_force = 1e-7

// Returns the downward push on each slider. They're listed from the top down, and `closing` has the
// speed that would shut each gap within a tick: the gap above each slider, and then the last one.
pub fn pushes(sliders: [Slider], closing: [F64]) -> List<F64> {
  require closing.size == sliders.size + 1

  var presses = List.filled(closing.size, 0.0)
  for _ in 0..most_passes {
    var change = 0.0
    for gap in 0..closing.size {
      press = better_press(sliders, presses, gap, closing[gap])
      change += (press - presses[gap]).abs()
      presses[gap] = press
    }

    if change < settled_force { break }
  }

  List.filled_by(sliders.size, i => presses[i] - presses[i + 1])
}

// The press across one gap that would just stop its sides from overlapping, if no other changed.
fn better_press(sliders: [Slider], presses: [F64], gap: Size, closing: F64) -> F64 {
  (upper_speed, upper_give) = response(sliders, presses, gap - 1)
  (lower_speed, lower_give) = response(sliders, presses, gap)
  too_fast = upper_speed - lower_speed - closing
  max(presses[gap] + too_fast / (upper_give + lower_give), 0.0)
}

// A slider's speed under these presses, and its give. The ends of the pole have neither.
fn response(sliders: [Slider], presses: [F64], index: Int) -> (F64, F64) {
  if not (0 <= index < sliders.size) { return (0.0, 0.0) }
  Slider { load, grip, give } = sliders[index]
  (collar.excess(load + presses[index] - presses[index + 1], grip) * give, give)
}
