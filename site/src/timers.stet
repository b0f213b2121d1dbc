// What the stopwatches show: each bird's own, and a racer's place on its pole.
import ./bench
import ./bird { Name }
import ./stopwatch { Stopwatch }
import ./toy { pole_count }
import ./wording

// It lies over the bird's compartment, which is empty while the bird is on a pole.
pub view Timer(name: Name) {
  live lines = lines_of(bench.timed.stopwatch_of(name), bench.timed.toy.tick)

  (reading, remark) = @lines else return

  <p
    class="timer"
    class.running={bench.timed.stopwatch_of(name) is :running(_)}
    role="timer"
    aria-label="{name.label}'s stopwatch"
  >
    <strong>{reading}</strong>
    " "
    <span>{remark}</span>
  </p>
}

fn lines_of(watch: Stopwatch, tick: Int) -> (Text, Text)? {
  match watch {
    :unused => none
    :running(descent) => (
      wording.time(descent.hundredths_at(tick)),
      if descent.cut_in is some(handling) {
        "restarted {wording.cause(handling)}"
      } else {
        "running"
      },
    )
    :scrapped(handling) => ("Scrapped", "{wording.cause(handling)}")
    :stopped(ended) => match ended.ending {
      :completed(how) => (wording.time(how.hundredths), how.pecks.with_noun("peck", "pecks"))
      :stalled(height) => ("Stalled", "at {height} mm")
    }
  }
}

pub view Placings() {
  <div class="placings" aria-live="polite">
    for which in 0..pole_count {
      <div>
        if bench.timed.placing_on(which) is some(placed) {
          <p class="placing" class.first={placed.place == 1}>
            <span class="sr-only">"Pole {which + 1}: "</span>
            <strong>{wording.place(placed.place)}</strong>
            " {wording.time(placed.hundredths)}"
          </p>
        }
      </div>
    }
  </div>
}
