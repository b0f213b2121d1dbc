// What a peck leaves on the stage: a burst at the beak, and a dent in the pole that fades.
import ./bird { Dent }
import ./body { ticks_a_second }
import ./outline { peck_point }
import ./pole { millimeter }

pub const dent_ticks = 2 * ticks_a_second

// A beak is on the pole for less than a frame, so the burst is what shows that it got there.
const burst_ticks = ticks_a_second / 16

// These are drawn from the bird's collar, as the bird is.
pub view Pecks(dents: [Dent], tick: Int) {
  for dent in dents key dent.tick {
    age = F64(tick - dent.tick)
    y = peck_point.y - F64(dent.above) / F64(millimeter)
    <g transform="translate({peck_point.x} {y.to_fixed(2)})">
      <path
        class="dent"
        d="M 0 -1.2 L -4.2 0 L 0 1.2 Z"
        opacity={(1.0 - age / F64(dent_ticks)).round_to(1)}
      />
      if tick - dent.tick < burst_ticks { <Burst progress={age / F64(burst_ticks)}/> }
    </g>
  }
}

view Burst(progress: F64) {
  <path
    class="burst"
    d="M 1.2 -3.4 l 1.6 -4.2 M 3 -2.4 l 3.6 -2.6 M 1.2 3.4 l 1.6 4.2 M 3 2.4 l 3.6 2.6"
    transform="scale({(0.8 + progress).to_fixed(2)})"
    opacity={(1.0 - progress * progress).round_to(2)}
  />
}
