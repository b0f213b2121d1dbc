// A bird on its pole, drawn from the pole's middle.
import ./bench
import ./bird { Name }
import ./collar { Finish }
import ./figure { Figure }
import ./hand
import ./layout { fender_reach }
import ./pole { Rider }

pub view Perched(rider: Rider, finish: Finish, is_turned: Bool, has_room: Bool) {
  live name = rider.bird.name
  live body = rider.bird.body
  live y = layout.collar_y(rider.depth)

  fn flick() {
    bench.choose(@name)
    bench.flick(@name)
  }

  <g
    class="rider"
    transform="translate(0 {(if is_turned { -@y } else { @y }).to_fixed(2)})"
    role="button"
    tabindex="0"
    aria-label="Flick {@name.label}"
    on.pointerdown={hand.press(@name, event)}
    on.pointermove={}
    on.click={if hand.is_true_click(event) { flick() }}
    on.keydown.enter={flick()}
    on.keydown.space.prevent={flick()}
  >
    <rect class="reach" x="-60" y={-fender_reach} width="120" height={2.0 * fender_reach} rx="10"/>
    <Fender/>
    if @name == bench.chosen { <circle class="lens" r="14"/> }
    <g class="swivel" class.righted={is_turned}>
      <Figure
        name={@name}
        tuning={@body.tuning}
        collar={@body.collar(finish)}
        is_asleep={@body.is_asleep()}
      />
      <Tag name={@name} wants_flick={@body.is_asleep() and has_room} is_mirrored={is_turned}/>
    </g>
  </g>
}

// The bird's name, across the pole from it. On a turned pole it's flipped back, so that it reads.
view Tag(name: Name, wants_flick: Bool, is_mirrored: Bool) {
  <g
    class="tag plumage-{name.name}"
    transform="translate(-37 0) scale({if is_mirrored { -1 } else { 1 }} 1)"
  >
    <text class="name" y="4">{name.label}</text>
    if wants_flick {
      <g class="invitation">
        <rect x="-24" y="-29" width="48" height="17" rx="8.5"/>
        <text y="-17">"Flick me"</text>
      </g>
    }
  </g>
}

// A wire from the collar to a felt ring above and below it. These are what meet when birds catch
// up.
view Fender() {
  for side in [1, -1] {
    <g transform="scale(1 {side})">
      <path class="wire" d="M -6 0 C -13 8 -13 30 -5 {fender_reach - 2.0}"/>
      <rect class="felt" x="-6.5" y={fender_reach - 3.5} width="13" height="3.5" rx="1.4"/>
    </g>
  }
}
