// The page's state: the toy, the clock that drives it, and the things that a person can do to it.
import widgets/toasts
import ./bird { Name }
import ./body { ticks_a_second }
import ./collar { Finish }
import ./journal
import ./knocks
import ./scenes { Scene }
import ./scope { Scope }
import ./sound
import ./timed { Timed }
import ./tuning { Tuning }

// How many seconds pass for the toy in each second of ours.
pub table Pace | label: Str | spoken: Str        | rate: F64 {
  full         | "1×"       | "Full speed"       | 1.0
  half         | "1/2"      | "Half speed"       | 0.5
  slow         | "1/8"      | "Slow motion"      | 0.125
  crawl        | "1/32"     | "Very slow motion" | 0.03125
}

pub var scene = Scene.chase
pub var timed = Scene.chase.set_up()
pub live toy = @timed.toy
pub var scope = Scope()
pub var chosen = Scene.chase.star
pub var pace = Pace.half
pub var is_paused = Window.matches_media("(prefers-reduced-motion: reduce)")
pub var keeps_turning = false

// Whether anyone has tuned or moved a bird, or refinished a pole, since the scene was set out.
var is_altered = false

// How many ticks the tape has been wound back by.
pub var wound_back = 0

task drive_clock {
  run while not @is_paused and not @toy.is_still()

  @wound_back = 0
  var last_frame = await Window.next_frame(), owed = 0.0
  loop {
    now = await Window.next_frame()

    // A hidden tab gets no frames, so a long gap counts as a short one.
    owed += min(now - last_frame, 50.0) / 1000.0 * @pace.rate * F64(ticks_a_second)
    last_frame = now
    step_ticks(owed.floor().to_int_clamped())
    owed -= owed.floor()
  }
}

fn step_ticks(ticks: Int) {
  before = @toy.tick
  for _ in 0..ticks {
    @timed.step()
    @scope.take_samples(@timed.toy)
  }

  log_ended_runs()
  sound.play(knocks.since(@toy, before), @pace.rate)
}

// A run can end in a step, or when a bird is hung beneath the runner.
fn log_ended_runs() { journal.add_runs(@timed.take_ended()) }

task turn_poles_that_have_run_down {
  run while @keeps_turning and not @is_paused

  loop {
    await sleep(1s)
    for which in 0..@toy.poles.size {
      if @toy.poles[which].has_run_down() { @timed.turn_over(which) }
    }
  }
}

pub fn set_pace(wanted: Pace) { @pace = wanted }
pub fn toggle_pause() { @is_paused = not @is_paused }
pub fn set_keeps_turning(is_on: Bool) { @keeps_turning = is_on }

// Whoever sets a bird going wants to see it go, so this ends a pause, as turning a pole does.
pub fn flick(name: Name) {
  @timed.flick(name)
  @is_paused = false
}

pub fn flick_all() {
  for name in Name.all { flick(name) }
}

pub fn turn_over(which: Size) {
  @timed.turn_over(which)
  @is_paused = false
}

pub fn turn_all_over() {
  for which in 0..@toy.poles.size { turn_over(which) }
}

pub fn line_up() {
  @timed.line_up()
  if @toy.has_riders() { @is_altered = true }
}

pub fn refinish(which: Size, finish: Finish) {
  @timed.refinish(which, finish)
  @is_altered = true
}

pub fn choose(name: Name) { @chosen = name }

pub fn retune(tuning: Tuning) {
  @timed.retune(@chosen, tuning)
  @is_altered = true
}

// A dial that's already at its setting does nothing.
pub fn tune_like(name: Name, tuning: Tuning) {
  choose(name)
  if @toy.bird(name).body.tuning != tuning { retune(tuning) }
}

pub fn put_away(name: Name) {
  @timed.put_away(name)
  @is_altered = true
}

pub fn hang(name: Name, which: Size, depth: Int) {
  if @timed.hang(name, which, depth) {
    @is_altered = true
    log_ended_runs()
  } else {
    toasts.show("Pole {which + 1} has no gap that's big enough for {name.label}.")
  }
}

// The bird in the hand is the one under the magnifier.
pub fn pick_up(name: Name) {
  @timed.pick_up(name)
  @chosen = name
}

pub fn put_back() {
  name = @toy.held() else return
  if @timed.put_back() is some(full) {
    toasts.show("Pole {full + 1} has no free place now, so {name.label} has gone in the box.")
  }

  log_ended_runs()
}

// The tape can't be read back while it's being marked, so this pauses a toy that's moving.
pub fn wind_back(ticks: Int) {
  @wound_back = ticks
  if not @toy.is_still() { @is_paused = true }
}

data SetUp { scene: Scene, timed: Timed, is_altered: Bool }

// Anyone whose own set-up is cleared away is offered it back, even if it was an Undo that did it.
pub action set_out(wanted: Scene) {
  overlap if running

  var cleared = swap_in(SetUp { scene: wanted, timed: wanted.set_up(), is_altered: false })
  while cleared.is_altered and await toasts.show_with_button("Your set-up was replaced.", "Undo") {
    cleared = swap_in(cleared)

    // Clearing it away ended any carry, so nobody is holding that bird now.
    put_back()
  }
}

// Returns what was showing.
fn swap_in(take shown: SetUp) -> SetUp {
  cleared = SetUp { scene: @scene, timed: @timed, is_altered: @is_altered }
  @scene = shown.scene
  @timed = shown.timed
  @is_altered = shown.is_altered
  @scope = Scope()
  @chosen = shown.scene.star
  @wound_back = 0
  @is_paused = false
  cleared
}
