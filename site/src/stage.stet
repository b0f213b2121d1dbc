// The poles, and the birds that are on them.
import ./backdrop { Backdrop }
import ./bench
import ./collar { Finish }
import ./hand
import ./layout { end_size, fender_reach, half_length }
import ./outline { pole_radius }
import ./pecks { Pecks }
import ./perched { Perched }
import ./pole { Pole, Rider, millimeter }
import ./timers { Placings }

// What to do next, when there's nothing left to watch.
live notice: Text? = {
  poles = bench.toy.poles
  if not bench.toy.has_riders() {
    "Drag a bird from the box onto a pole."
  } else if poles.all(each => each.riders.is_empty() or each.has_run_down())
      and not bench.keeps_turning {
    "All down. Turn the poles over to go again."
  } else {
    none
  }
}

pub view Stage() {
  <div class="stage">
    <svg
      id="poles"
      viewBox="0 0 {layout.width} {layout.height}"
      role="group"
      aria-label="The poles"
    >
      <Backdrop/>
      for which, each in bench.toy.poles key which { <Mast which={which} shown={each}/> }
      <Landing/>
    </svg>
    <Placings/>
    <p class="notice" role="status">{@notice else ""}</p>
  </div>
}

// The place where a carried bird would go.
view Landing() {
  grab = hand.carried else return
  aim = hand.aim else return
  spot = bench.toy.landing(grab.name, aim.pole, aim.depth) else return

  <g
    class="landing"
    transform="translate({layout.pole_x(aim.pole)} {layout.middle + layout.collar_y(spot.depth)})"
  >
    <rect x="-16" y={-fender_reach} width="32" height={2.0 * fender_reach} rx="8"/>
    <rect x="-7.5" y="-5" width="15" height="10" rx="1.6"/>
  </g>
}

// A pole is drawn as it first stood, and the style sheet swings it round when it's turned over.
view Mast(which: Size, shown: Pole) {
  // The birds' elements keep their order through a turn, since moving one cuts its animation short.
  live in_order = if shown.is_turned { shown.riders.reversed() } else { shown.riders }

  <g id="pole-{which + 1}" transform="translate({layout.pole_x(which)} {layout.middle})">
    <g class="mast" class.turned={shown.is_turned}>
      <Dowel finish={shown.finish}/>
      // The dents come first, so that a bird that passes over them hides them.
      <g transform="scale(1 {if shown.is_turned { -1 } else { 1 }})">
        for rider in shown.riders key rider.bird.name {
          <Pecks rider={rider} tick={bench.toy.tick}/>
        }
      </g>
      for rider in @in_order key rider.bird.name {
        <Perched
          rider={rider}
          finish={shown.finish}
          is_turned={shown.is_turned}
          has_room={has_room_below(shown, rider)}
        />
      }
    </g>
    <text class="numeral" y={half_length + 13.5} aria-hidden="true">"{which + 1}"</text>
  </g>
}

fn has_room_below(shown: Pole, rider: Rider) -> Bool {
  shown.room_above(shown.riders.count(other => other.depth <= rider.depth)) > millimeter
}

view Dowel(finish: Finish) {
  <g class="dowel finish-{finish.name}">
    <rect
      class="wood"
      x={-pole_radius}
      y={-half_length}
      width={2.0 * pole_radius}
      height={2.0 * half_length}
    />
    <rect class="gloss" x="-2.6" y={-half_length} width="1.6" height={2.0 * half_length}/>
    <rect class="shade" x="2" y={-half_length} width="2" height={2.0 * half_length}/>
    for side in [1, -1] {
      <g transform="scale(1 {side}) translate(0 {half_length})">
        <path
          class="foot"
          d="M -9 0 H 9 C 9 9 14 12 30 14 V {end_size - 4.0} H -30 V 14 C -14 12 -9 9 -9 0 Z"
        />
        <rect class="foot-rim" x="-34" y={end_size - 7.0} width="68" height="7" rx="3"/>
      </g>
    }
  </g>
}
