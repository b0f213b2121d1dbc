// The poles, and the birds that are on them.
import ./backdrop { Backdrop }
import ./bench
import ./bird { Name }
import ./collar { Finish }
import ./figure { Figure }
import ./hand
import ./layout { end_size, fender_reach, half_length }
import ./outline { pole_radius }
import ./pecks { Pecks }
import ./pole { Pole, Rider, millimeter }

// What to do next, when there's nothing left to watch.
live notice: Text? = {
  poles = bench.toy.poles
  if poles.all(each => each.riders.is_empty()) {
    "Drag a bird from the box onto a pole."
  } else if poles.all(each => each.riders.is_empty() or each.has_run_down())
      and not bench.keeps_turning {
    "All down. Turn the poles over to go again."
  } else {
    none
  }
}

pub view Stage() {
  <div class="stage">
    <svg
      id="poles"
      viewBox="0 0 {layout.width} {layout.height}"
      role="group"
      aria-label="The poles"
    >
      <Backdrop/>
      for which, each in bench.toy.poles key which { <Mast which={which} shown={each}/> }
      <Landing/>
    </svg>
    <p class="notice" role="status">{@notice else ""}</p>
  </div>
}

// The place where a carried bird would go.
view Landing() {
  grab = hand.carried else return
  aim = hand.aim else return
  spot = bench.toy.landing(grab.name, aim.pole, aim.depth) else return

  <g
    class="landing"
    transform="translate({layout.pole_x(aim.pole)} {layout.middle + layout.collar_y(spot.depth)})"
  >
    <rect x="-16" y={-fender_reach} width="32" height={2.0 * fender_reach} rx="8"/>
    <rect x="-7.5" y="-5" width="15" height="10" rx="1.6"/>
  </g>
}

// A pole is drawn as it first stood, and the style sheet swings it round when it's turned over.
view Mast(which: Size, shown: Pole) {
  <g id="pole-{which + 1}" transform="translate({layout.pole_x(which)} {layout.middle})">
    <g class="mast" class.turned={shown.is_turned}>
      <Dowel finish={shown.finish}/>
      for rider in shown.riders key rider.bird.name {
        <g transform={placement(rider, shown.is_turned)}>
          <g class="swivel">
            <Pecks
              dents={rider.bird.dents(bench.toy.tick - pecks.dent_ticks)}
              tick={bench.toy.tick}
            />
          </g>
        </g>
      }
      for index, rider in shown.riders key rider.bird.name {
        <Perched
          rider={rider}
          finish={shown.finish}
          is_turned={shown.is_turned}
          has_room={shown.room_above(index + 1) > millimeter}
        />
      }
    </g>
    <text class="numeral" y={half_length + 13.5} aria-hidden="true">"{which + 1}"</text>
  </g>
}

fn placement(rider: Rider, is_turned: Bool) -> Text {
  y = layout.collar_y(rider.depth)
  "translate(0 {(if is_turned { -y } else { y }).to_fixed(2)})"
}

view Dowel(finish: Finish) {
  <g class="dowel finish-{finish.name}">
    <rect
      class="wood"
      x={-pole_radius}
      y={-half_length}
      width={2.0 * pole_radius}
      height={2.0 * half_length}
    />
    <rect class="gloss" x="-2.6" y={-half_length} width="1.6" height={2.0 * half_length}/>
    <rect class="shade" x="2" y={-half_length} width="2" height={2.0 * half_length}/>
    for side in [1, -1] {
      <g transform="scale(1 {side}) translate(0 {half_length})">
        <path
          class="foot"
          d="M -9 0 H 9 C 9 9 14 12 30 14 V {end_size - 4.0} H -30 V 14 C -14 12 -9 9 -9 0 Z"
        />
        <rect class="foot-rim" x="-34" y={end_size - 7.0} width="68" height="7" rx="3"/>
      </g>
    }
  </g>
}

view Perched(rider: Rider, finish: Finish, is_turned: Bool, has_room: Bool) {
  live name = rider.bird.name
  live body = rider.bird.body

  fn flick() {
    bench.choose(@name)
    bench.flick(@name)
  }

  <g
    class="rider"
    transform={placement(rider, is_turned)}
    role="button"
    tabindex="0"
    aria-label="Flick {@name.label}"
    class.lifted={hand.carried?.name == @name}
    on.pointerdown={hand.press(@name, event)}
    on.pointermove={}
    on.click={if hand.is_true_click(event) { flick() }}
    on.keydown.enter={flick()}
    on.keydown.space.prevent={flick()}
  >
    <rect class="reach" x="-60" y={-fender_reach} width="120" height={2.0 * fender_reach} rx="10"/>
    <Fender/>
    if @name == bench.chosen { <circle class="lens" r="14"/> }
    <g class="swivel">
      <Figure
        name={@name}
        tuning={@body.tuning}
        collar={@body.collar(finish)}
        is_asleep={@body.is_asleep()}
      />
      <Tag name={@name} wants_flick={@body.is_asleep() and has_room} is_mirrored={is_turned}/>
    </g>
  </g>
}

// The bird's name, across the pole from it. On a turned pole it's flipped back, so that it reads.
view Tag(name: Name, wants_flick: Bool, is_mirrored: Bool) {
  <g
    class="tag plumage-{name.name}"
    transform="translate(-37 0) scale({if is_mirrored { -1 } else { 1 }} 1)"
  >
    <text class="name" y="4">{name.label}</text>
    if wants_flick {
      <g class="invitation">
        <rect x="-24" y="-29" width="48" height="17" rx="8.5"/>
        <text y="-17">"Flick me"</text>
      </g>
    }
  </g>
}

// A wire from the collar to a felt ring above and below it. These are what meet when birds catch
// up.
view Fender() {
  for side in [1, -1] {
    <g transform="scale(1 {side})">
      <path class="wire" d="M -6 0 C -13 8 -13 30 -5 {fender_reach - 2.0}"/>
      <rect class="felt" x="-6.5" y={fender_reach - 3.5} width="13" height="3.5" rx="1.4"/>
    </g>
  }
}
