// The magnified collar, cut through its middle and drawn to scale in millimeters.
import ./bird { Bird }
import ./collar { Collar }
import ./outline { pole_radius }
import ./pole { millimeter }
import ./scope { Hold }

const half_height = collar.height * 1000.0 / 2.0
const outer_radius = outline.pivot.x
const grain_length = 24

// How a collar sits on a pole.
pub data Seat { collar: Collar, hold: Hold, depth: Int, is_turned: Bool }

pub view Lens(bird: Bird, seat: Seat?) {
  live now = seat?.collar else Collar { ..bird.body.collar(:bare), lean: 0.0 }
  live bore = pole_radius + F64(bird.body.tuning.gap) / 10.0 / 2.0

  <svg
    class="lens"
    viewBox="-10 -11 22 22"
    role="img"
    aria-label="{bird.name.label}'s collar, magnified"
  >
    <g transform={if seat?.is_turned == true { "matrix(-1 0 0 1 2 0)" } else { "" }}>
      <g transform={tilted(@now)}>
        <rect
          class="bore"
          x={-@bore}
          y={-half_height}
          width={2.0 * @bore}
          height={2.0 * half_height}
        />
      </g>
      if seat is some(sat) { <Wood collar={sat.collar} depth={sat.depth}/> }
      <path class="coil" d={outline.coil(@now, bird.body.tuning.spring)}/>
      <g class="walls" transform={tilted(@now)}>
        for i, x in [-outer_radius, @bore] key i {
          <rect x={x} y={-half_height} width={outer_radius - @bore} height={2.0 * half_height}/>
        }
      </g>
      if seat is some(sat) and sat.collar.is_wedged() {
        <Bites collar={sat.collar} hold={sat.hold}/>
      }
    </g>
  </svg>
}

fn tilted(now: Collar) -> Text { "rotate({now.tilt().to_degrees().to_fixed(2)})" }

// The lens follows the collar, so the grain of the pole goes up as the collar goes down.
view Wood(collar: Collar, depth: Int) {
  live passed = F64(depth % (grain_length * millimeter)) / F64(millimeter)

  <g class="finish-{collar.finish.name}">
    <rect class="wood" x={-pole_radius} y="-14" width={2.0 * pole_radius} height="28"/>
    <g class="grain" transform="translate(0 {(-@passed).to_fixed(2)})">
      for repeat in -1..2 {
        <g transform="translate(0 {repeat * grain_length})">
          <path d="M -2.8 0 q 0.5 4 0 9 M -0.6 3 q -0.7 5 0.2 10 M 2.7 -1 q -0.6 4 0 8 M 1.4 9 q 0.9 3 0.3 6 M -2.5 12 q -0.5 5 0.3 10 M 3 13 q 0.3 5 -0.4 9"/>
          <ellipse cx="0.3" cy="19.5" rx="1.1" ry="2.2"/>
          <ellipse cx="0.3" cy="19.5" rx="0.3" ry="0.9"/>
        </g>
      }
    </g>
  </g>
}

// The two rims that touch are diagonally opposite. Each has a spot whose area shows the grip.
view Bites(collar: Collar, hold: Hold) {
  live radius = (0.4 + 1.3 * collar.grip().sqrt()).to_fixed(2)

  for side in [-1, 1] {
    <circle
      class="bite hold-{hold.name}"
      cx={F64(side) * pole_radius}
      cy={F64(side) * half_height * collar.lean.sign()}
      r={@radius}
    />
  }
}
