// How the toy works, in four pictures of one swing.
import ./body { Body, beak_lean }
import ./figure { Figure }
import ./scope { Hold }
import ./tuning { Tuning }

// This bird has a wide gap, so that the tilt of its collar is easy to see.
const example = Tuning { spring: 40, weight: 3, gap: 14 }

table Beat | title: Str | lean: F64 | hold: Hold | words: Str {
  back     | "Grip"     | 0.45      | :jammed    | "The bird leans back and tilts its collar. Two rims bite the pole, and friction holds it there."
  rising   | "Slip"     | 0.0       | :loose     | "The spring swings it upright. For a moment the collar is straight, and nothing holds it."
  peck     | "Peck"     | beak_lean | :scraping  | "The collar bites the other way, and the beak hits the pole and bounces. That's one mark on the tape."
  falling  | "Drop"     | 0.1       | :loose     | "It slips again on the way back. When the collar jams, the bird's fall turns into its next swing."
}

pub view Primer() {
  <section class="primer" aria-labelledby="primer-title">
    <h2 id="primer-title">"Why it keeps going"</h2>
    <ol>
      for beat in Beat.all {
        <li class="hold-{beat.hold.name}">
          <svg class="finish-bare" viewBox="-20 -48 86 96" aria-hidden="true">
            <rect x="-4" y="-48" width="8" height="96"/>
            <Figure
              name={:ruby}
              tuning={example}
              collar={Body { ..Body(example), lean: beat.lean }.collar(:bare)}
            />
          </svg>
          <div><h3>{beat.title}</h3><p>{beat.words}</p></div>
        </li>
      }
    </ol>
    <p class="aside">
      "Choose 1/32 speed to watch all four under the magnifier. The tape and the figures are in the toy's own seconds, whatever the speed."
    </p>
  </section>
}
