// The chosen bird's collar up close: its picture, the forces on it and its last few swings.
import ./bench
import ./body { beak_lean, tail_lean }
import ./lens { Lens, Seat }
import ./scope { Hold, Sample, samples_kept }
import ./toy { Riding }

fn chosen_seat() -> Seat? {
  Riding { place, on, rider } = try bench.toy.riding(bench.chosen)
  Seat {
    collar: rider.bird.body.collar(on.finish),
    hold: scope.hold_of(on, place.index),
    depth: rider.depth,
    is_turned: on.is_turned,
  }
}

pub view Magnifier() {
  live seat = chosen_seat()
  live chosen = bench.toy.bird(bench.chosen)
  live container = if bench.toy.held() == bench.chosen { "your hand" } else { "the box" }

  <div class="magnifier">
    <div class="glass"><Lens bird={@chosen} seat={@seat}/></div>
    if @seat is some(seat) {
      <div class="readings">
        <Lamps lit={seat.hold}/>
        <Gauge label="Grip" meaning="the most friction can bear" newtons={seat.collar.grip()}/>
        <Gauge label="Load" meaning="what it takes to stop it" newtons={seat.collar.load.abs()}/>
      </div>
      <Swings trace={bench.scope.trace(bench.chosen)} play={seat.collar.play}/>
    } else {
      <p class="boxed">
        "{@chosen.name.label} is in {@container}. Hang it on a pole to see its collar at work."
      </p>
    }
  </div>
}

view Lamps(lit: Hold) {
  <ul class="lamps" aria-label="What the collar is doing">
    for hold in Hold.all {
      <li class="hold-{hold.name}" aria-current={hold == lit}>
        <strong>{hold.label}</strong>
        <small>{hold.meaning}</small>
      </li>
    }
  </ul>
}

// The bar grows with the square root of the force, so that small ones show as well as large.
view Gauge(label: Str, meaning: Str, newtons: F64) {
  <div class="gauge">
    <span>{label}</span>
    <div class="bar">
      <div style.width="{min(70.0 * newtons.sqrt(), 100.0).round()}%"></div>
    </div>
    <span class="force">"{newtons.to_fixed(2)} N"</span>
    <small>{meaning}</small>
  </div>
}

const chart_height = 60.0

// The beak's lean is at the top of the chart, and the tail's at the bottom.
fn chart_y(lean: F64) -> F64 { chart_height * (lean - beak_lean) / (tail_lean - beak_lean) }

// Each stretch starts at the sample before it, so that the line has no breaks.
fn line(trace: [Sample], from: Size, to: Size) -> Text {
  var points = ""
  for at in max(from - 1, 0)..to {
    points.add("{samples_kept - trace.size + at},{chart_y(trace[at].lean).to_fixed(1)} ")
  }

  points
}

// A dot at each peck tells it apart from a near miss.
fn dots(trace: [Sample]) -> Text {
  var path = ""
  for at, sample in trace {
    if sample.has_pecked { path.add("M {samples_kept - trace.size + at} 0 h 0.01 ") }
  }

  path
}

view Swings(trace: [Sample], play: F64) {
  <figure class="swings">
    <svg
      viewBox="0 -4 {samples_kept} {chart_height + 6.0}"
      preserveAspectRatio="none"
      role="img"
      aria-label="The bird's lean"
    >
      <rect
        class="play"
        y={chart_y(-play)}
        width={samples_kept}
        height={chart_y(play) - chart_y(-play)}
      />
      <path class="beak-line" d="M 0 0 H {samples_kept}"/>
      for i, stretch in scope.stretches(trace) key i {
        <polyline class="hold-{stretch.hold.name}" points={line(trace, stretch.from, stretch.to)}/>
      }
      <path class="pecks" d={dots(trace)}/>
    </svg>
    <figcaption>"Its lean for the last half second. Each dot is a peck."</figcaption>
  </figure>
}
