// A pole and the birds that ride it. Depths are whole nanometers, measured down from the highest
// place that a collar can be, so that no rounding can let one bird through another.
//
// This file has where the birds are, and what a hand can do to them. pole_step.stet has what time
// does.
import ./bird { Bird, Name, is_kept, is_marked_truly }
import ./body { Body, tick_seconds }
import ./collar { Finish }
import ./crowd { Slider }
import ./tuning { Tuning }

part pole_step, proofs/pole

pub const millimeter = 1_000_000

// How far a collar can go, from the stand at one end to the stand at the other.
pub const travel = 440 * millimeter

// Each collar carries a wire fender as tall as its bird. Two collars are this far apart when their
// fenders meet.
pub const spacing = 88 * millimeter

// A height is a depth as the page gives it: in whole millimeters, rounded down.
pub fn height_of(depth: Int) -> Int { depth / millimeter }

// "At the top" is under 1 mm from it. Only from there does a flick start a bird from rest, and only
// a run from there can race or hold a record.
pub fn is_at_top(height: Int) -> Bool { height == 0 }

pub data Rider { bird: Bird, depth: Int }

// The riders are listed from the top down.
pub type Pole {
  pub readonly riders: List<Rider> = [],
  pub finish: Finish = :bare,

  // Whether it's the other way up from how it began, which puts its birds on the other side.
  pub readonly is_turned: Bool = false,
}
  claim every rider in @riders { 0 <= rider.depth <= travel }
  claim every i in 1..@riders.size { @riders[i - 1].depth + spacing <= @riders[i].depth }
  // No bird is ever level with the one before it or above it, whatever the fenders' length.
  claim every i in 1..@riders.size { @riders[i - 1].depth < @riders[i].depth }

pub fn Pole.new() -> Pole { Pole {} }

// The least depth that's free below the first `count` riders.
pub fn Pole.ceiling(self, count: Size) -> Int {
  if count == 0 { 0 } else { @riders[count - 1].depth + spacing }
}

// The greatest depth that's free above the rider at `index` and those after it.
pub fn Pole.floor(self, index: Size) -> Int {
  if index < @riders.size { @riders[index].depth - spacing } else { travel }
}

// The free length of pole above the rider at `index`. Past the last one, it's the length below it.
pub fn Pole.room_above(self, index: Size) -> Int { @floor(index) + spacing - @ceiling(index) }

// Whether a rider is under a millimeter above where it would be if it and those below it were piled
// on the stand.
pub fn Pole.is_down(self, index: Size) -> Bool {
  travel - (@riders.size - 1 - index) * spacing - @riders[index].depth < millimeter
}

// Whether its birds have come down, and are piled on the stand. A full pole's can't go anywhere.
pub fn Pole.has_run_down(self) -> Bool {
  top = @riders.first() else return false
  @is_down(0) and top.depth > millimeter
}

// A place for one more bird: its depth, and how many riders would be above it.
pub data Spot { index: Size, depth: Int }

// The free place that's nearest to a depth, or none if no gap is large enough.
pub fn Pole.spot_near(self, wanted: Int) -> Spot? {
  claim (result is not none) == has_room(@riders)
  claim if result is some(spot) { is_nearest_free(@riders, spot.depth, wanted) }

  var spots = List<Spot>()
  for index in 0..@riders.size + 1 {
    invariant every spot in spots { is_free(@riders, spot.depth) }
    invariant every done in 0..index {
      if @ceiling(done) <= @floor(done) {
        spots.has(Spot { index: done, depth: wanted.clamp(@ceiling(done), @floor(done)) })
      }
    }

    (ceiling, floor) = (@ceiling(index), @floor(index))
    if ceiling <= floor {
      spots.push(Spot { index, depth: wanted.clamp(ceiling, floor) })
    }
  }

  prove every depth: Int {
    if is_free(@riders, depth) {
      any spot in spots { (spot.depth - wanted).abs() <= (depth - wanted).abs() }
    }
  }

  spots.min_by(spot => (spot.depth - wanted).abs())
}

// Hangs a bird at rest in a free place.
pub fn Pole.hang(edit self, take bird: Bird, spot: Spot) {
  require spot.index <= @riders.size, @ceiling(spot.index) <= spot.depth <= @floor(spot.index)

  // The other birds stay as they were, in the same order.
  claim identical(@riders[..spot.index] + @riders[spot.index + 1..], old @riders)
  claim @riders[spot.index].depth == spot.depth and is_kept(old bird, @riders[spot.index].bird)
  claim identical(@riders[spot.index].bird.body, Body((old bird).body.tuning))
  claim is_same_but_for((old bird).name, old self, self)

  bird.steady()
  @riders.insert(spot.index, Rider { bird, depth: spot.depth })
}

pub fn Pole.take_off(edit self, index: Size) -> Bird {
  claim identical(@riders, (old @riders)[..index] + (old @riders)[index + 1..])
  claim is_same_but_for(result.name, old self, self)

  @riders.remove(index).bird
}

pub fn Pole.flick(edit self, index: Size) {
  claim is_flicked_truly((old @riders)[index], @riders[index].bird)

  if is_at_top(height_of(@riders[index].depth)) { @riders[index].bird.steady() }
  @riders[index].bird.flick()
}

pub fn Pole.retune(edit self, index: Size, tuning: Tuning) { @riders[index].bird.retune(tuning) }

// Turns the pole end for end. Each bird swivels upright on its spring, and the jolt sets it off.
pub fn Pole.turn_over(edit self) {
  claim is_end_for_end(old self, self) and @finish == old @finish
  claim every rider in @riders { rider.bird.body.is_just_flicked_from_rest() }
  claim every name: Name { @count_of(name) == (old self).count_of(name) }

  @riders = @riders.reversed().map(turned)
  @is_turned = not @is_turned
}

fn turned(rider: Rider) -> Rider {
  var bird = rider.bird
  bird.steady()
  bird.flick()
  Rider { bird, depth: travel - rider.depth }
}

// Hangs its birds at rest, fender to fender from the top, in the order that they're in.
pub fn Pole.line_up(edit self) {
  claim is_lined_up(old self, self)
  claim every name: Name { @count_of(name) == (old self).count_of(name) }

  for i in 0..@riders.size {
    @riders[i].depth = @ceiling(i)
    @riders[i].bird.steady()
  }
}
