// What a bird's pecks leave on its pole: a burst at the beak, and a dent that fades.
import ./body { ticks_a_second }
import ./layout
import ./outline { peck_point }
import ./pole { Rider }

const dent_ticks = 2 * ticks_a_second

// A beak is on the pole for less than a frame, so the burst is what shows that it got there.
const burst_ticks = ticks_a_second / 16

// These are placed from the pole's middle, so a dent doesn't have to be moved as its bird goes on.
pub view Pecks(rider: Rider, tick: Int) {
  for dent in rider.bird.dents(tick - dent_ticks) key dent.tick {
    age = tick - dent.tick
    <Dent
      depth={rider.depth - dent.above}
      opacity={(1.0 - F64(age) / F64(dent_ticks)).round_to(1)}
      burst={if age < burst_ticks { F64(age) / F64(burst_ticks) } else { none }}
    />
  }
}

// `burst` is how far the burst has spread, from 0 to 1.
view Dent(depth: Int, opacity: F64, burst: F64?) {
  <g transform="translate({peck_point.x} {(peck_point.y + layout.collar_y(depth)).to_fixed(2)})">
    <path class="dent" d="M 0 -1.2 L -4.2 0 L 0 1.2 Z" fill-opacity={opacity}/>
    if burst is some(spread) {
      <path
        class="burst"
        d="M 1.2 -3.4 l 1.6 -4.2 M 3 -2.4 l 3.6 -2.6 M 1.2 3.4 l 1.6 4.2 M 3 2.4 l 3.6 2.6"
        transform="scale({(0.8 + spread).to_fixed(2)})"
        stroke-opacity={(1.0 - spread * spread).round_to(2)}
      />
    }
  </g>
}
