// One bird's stopwatch. It's shown what the bird is doing, and has no way to touch it.
import ./bird { Name }
import ./body { ticks_a_second }
import ./collar { Finish }
import ./pole { height_of, is_at_top, millimeter }
import ./run { Completion, Ending, Run }
import ./tuning { Tuning }

part proofs/stopwatch

const ticks_a_hundredth = ticks_a_second / 100
const stalling_ticks = 2 * ticks_a_second

// A bird on a pole at one instant. `pecks` counts every mark that its lane has had.
pub data Sighting {
  tick: Int,
  pecks: Int,
  tuning: Tuning,
  finish: Finish,
  depth: Int,
  is_alone: Bool,
  is_down: Bool,
}

// Something that's done to a bird or its pole. Any of these scraps a run that's under way, but a
// finished run's result stands until its bird is moved.
pub table Handling | moves_bird: Bool {
  picked_up        | true
  moved            | true
  boxed            | true
  retuned          | false
  refinished       | false
  flicked          | false
  turned           | true
}

// A run that's under way.
pub data Descent {
  start: Sighting,
  is_shared: Bool,

  // Those that are racing and started in the same tick are in the same race.
  is_racing: Bool = false,

  // Where the bird was when it last got a millimeter lower, and when that was.
  gained_depth: Int,
  gained_tick: Int,

  // What scrapped the run before it, if that was cut short to start this one.
  cut_in: Handling?,
}

// A racer's full run: the tick at which its race started, and its time.
pub data Arrival { race: Int, hundredths: Int }

pub type Stopwatch = unused | running(Descent) | scrapped(Handling) | stopped(Run)

// The tick at which its run started, if that's under way.
pub fn Stopwatch.started(self) -> Int? {
  if self is :running(descent) { descent.start.tick } else { none }
}

// Whether its bird set off from the top at this tick, and has its pole to itself.
pub fn Stopwatch.could_race(self, tick: Int) -> Bool {
  self is :running(descent)
    and descent.start.tick == tick
    and is_at_top(height_of(descent.start.depth))
    and not descent.is_shared
}

// Scraps the run if it's under way, or clears its result if the bird has been moved.
pub fn Stopwatch.scrap_or_clear(edit self, handling: Handling) {
  if self is :running(_) {
    self = :scrapped(handling)
  } else if self is :stopped(_) and handling.moves_bird {
    self = :unused
  }
}

// Starts a run for a bird that has just been flicked or turned over, unless it's down.
pub fn Stopwatch.set_off(edit self, now: Sighting, handling: Handling) {
  if now.is_down { return @scrap_or_clear(handling) }
  cut_in = if self is :running(_) { some(handling) } else { none }
  self = :running(Descent {
    start: now,
    is_shared: not now.is_alone,
    gained_depth: now.depth,
    gained_tick: now.tick,
    cut_in,
  })
}

pub fn Descent.hundredths_at(self, tick: Int) -> Int { (tick - @start.tick) / ticks_a_hundredth }

// Keeps up with a running bird, and stops if its run is over. Returns the run that has just ended.
pub fn Stopwatch.follow(
  edit self,
  name: Name,
  now: Sighting,
  is_toy_still: Bool,
  arrivals: [Arrival],
) -> Run? {
  claim is_followed(old self, self, name, now, is_toy_still)
  claim result
    == if old self is :running(_) and self is :stopped(ended) { some(ended) } else { none }

  if edit self is :running(descent) {
    if not now.is_alone { descent.is_shared = true }
    if now.depth - descent.gained_depth >= millimeter {
      (descent.gained_depth, descent.gained_tick) = (now.depth, now.tick)
    }

    ended = Run {
      bird: name,
      tuning: descent.start.tuning,
      finish: descent.start.finish,
      from: height_of(descent.start.depth),
      is_shared: descent.is_shared,
      ending: try descent.ending(now, is_toy_still, arrivals),
    }

    self = :stopped(ended)
    return ended
  }

  none
}

fn Descent.ending(self, now: Sighting, is_toy_still: Bool, arrivals: [Arrival]) -> Ending? {
  if now.is_down {
    hundredths = @hundredths_at(now.tick)
    ahead = arrivals.count(other => other.race == @start.tick and other.hundredths < hundredths)
    place = if @is_racing and not @is_shared { some(ahead + 1) } else { none }
    :completed(Completion { hundredths, pecks: now.pecks - @start.pecks, place })
  } else if is_toy_still or now.tick - @gained_tick >= stalling_ticks {
    :stalled(height_of(now.depth))
  } else {
    none
  }
}
