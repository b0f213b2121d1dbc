// Which stretch of the tape is in view, and where its marks are drawn.
import ./bird { Name }
import ./body { ticks_a_second }
import ./tape { Mark, kept_ticks }
import ./toy { Toy }

pub const ticks_in_view = 4 * ticks_a_second

// The size of one lane's picture.
pub const width = 800.0
pub const lane_height = 20.0

// The tick at the end of the paper. It stops feeding a second after the last peck, so that the
// marks stay in view while the birds settle.
pub fn fed_until(toy: Toy) -> Int {
  latest = Name.all.filter_map(name => toy.bird(name).tape.marks.last()?.tick).max() else 0
  min(toy.tick, latest + ticks_a_second)
}

// How far it can be wound back without showing a stretch whose marks have been dropped.
pub fn most_winding(fed: Int) -> Int {
  claim result == 0 or fed - result - ticks_in_view >= max(fed - kept_ticks, 0)

  max(min(fed, kept_ticks) - ticks_in_view, 0)
}

// Where a tick is across the picture, when `until` is at its right edge.
pub fn x_of(tick: Int, until: Int) -> F64 { width - F64(until - tick) * width / F64(ticks_in_view) }

// One upright stroke for each mark. A harder peck makes a taller one, and the faintest still shows.
pub fn strokes(marks: [Mark], until: Int) -> Text {
  marks.map(mark => stroke(mark, until)).join(" ")
}

fn stroke(mark: Mark, until: Int) -> Text {
  length = min(4 + mark.strength / 50, 18)
  "M {x_of(mark.tick, until).to_fixed(1)} {(lane_height - F64(length)) / 2.0} v {length}"
}

// The whole seconds that are in view.
pub fn seconds_in_view(until: Int) -> List<Int> {
  first = max(until - ticks_in_view, 0).ceil_div(ticks_a_second)
  List.filled_by(until / ticks_a_second + 1 - first, i => first + i)
}
