// A pole and the birds that ride it. Depths are whole nanometers, measured down from the highest
// place that a collar can be, so that no rounding can let one bird through another.
import ./bird { Bird, Name, is_kept, is_marked_truly }
import ./body { Body, tick_seconds }
import ./collar { Finish }
import ./crowd { Slider }
import ./tuning { Tuning }

part proofs/pole

pub const millimeter = 1_000_000

// How far a collar can go, from the stand at one end to the stand at the other.
pub const travel = 440 * millimeter

// Each collar carries a wire fender as tall as its bird. Two collars are this far apart when their
// fenders meet.
pub const spacing = 88 * millimeter

pub data Rider { bird: Bird, depth: Int }

// The riders are listed from the top down.
pub type Pole {
  pub readonly riders: List<Rider> = [],
  pub finish: Finish = :bare,

  // Whether it's the other way up from how it began, which puts its birds on the other side.
  pub readonly is_turned: Bool = false,
}
  claim every rider in @riders { 0 <= rider.depth <= travel }
  claim every i in 1..@riders.size { @riders[i - 1].depth + spacing <= @riders[i].depth }
  // No bird is ever level with the one before it or above it, whatever the fenders' length.
  claim every i in 1..@riders.size { @riders[i - 1].depth < @riders[i].depth }

pub fn Pole.new() -> Pole { Pole {} }

// The least depth that's free below the first `count` riders.
pub fn Pole.ceiling(self, count: Size) -> Int {
  if count == 0 { 0 } else { @riders[count - 1].depth + spacing }
}

// The greatest depth that's free above the rider at `index` and those after it.
pub fn Pole.floor(self, index: Size) -> Int {
  if index < @riders.size { @riders[index].depth - spacing } else { travel }
}

// A place for one more bird: its depth, and how many riders would be above it.
pub data Spot { index: Size, depth: Int }

// The free place that's nearest to a depth, or none if no gap is large enough.
pub fn Pole.spot_near(self, wanted: Int) -> Spot? {
  claim (result is not none) == has_room(@riders)
  claim if result is some(spot) { is_nearest_free(@riders, spot.depth, wanted) }

  var spots = List<Spot>()
  for index in 0..@riders.size + 1 {
    invariant every spot in spots { is_free(@riders, spot.depth) }
    invariant every done in 0..index {
      if @ceiling(done) <= @floor(done) {
        spots.has(Spot { index: done, depth: wanted.clamp(@ceiling(done), @floor(done)) })
      }
    }

    (ceiling, floor) = (@ceiling(index), @floor(index))
    if ceiling <= floor {
      spots.push(Spot { index, depth: wanted.clamp(ceiling, floor) })
    }
  }

  prove every depth: Int {
    if is_free(@riders, depth) {
      any spot in spots { (spot.depth - wanted).abs() <= (depth - wanted).abs() }
    }
  }

  spots.min_by(spot => (spot.depth - wanted).abs())
}

// Hangs a bird at rest in a free place.
pub fn Pole.hang(edit self, take bird: Bird, spot: Spot) {
  require spot.index <= @riders.size, @ceiling(spot.index) <= spot.depth <= @floor(spot.index)

  // The other birds stay as they were, in the same order.
  claim identical(@riders[..spot.index] + @riders[spot.index + 1..], old @riders)
  claim @riders[spot.index].depth == spot.depth and is_kept(old bird, @riders[spot.index].bird)
  claim identical(@riders[spot.index].bird.body, Body((old bird).body.tuning))
  claim is_same_but_for((old bird).name, old self, self)

  bird.steady()
  @riders.insert(spot.index, Rider { bird, depth: spot.depth })
}

pub fn Pole.take_off(edit self, index: Size) -> Bird {
  claim identical(@riders, (old @riders)[..index] + (old @riders)[index + 1..])
  claim is_same_but_for(result.name, old self, self)

  @riders.remove(index).bird
}

pub fn Pole.flick(edit self, index: Size) {
  claim is_flicked_truly((old @riders)[index], @riders[index].bird)

  if @riders[index].depth < millimeter { @riders[index].bird.steady() }
  @riders[index].bird.flick()
}

pub fn Pole.retune(edit self, index: Size, tuning: Tuning) { @riders[index].bird.retune(tuning) }

// Turns the pole end for end. Each bird swivels upright on its spring, and the jolt sets it off.
pub fn Pole.turn_over(edit self) {
  claim is_end_for_end(old self, self) and @finish == old @finish
  claim every rider in @riders { rider.bird.body.is_just_flicked_from_rest() }
  claim every name: Name { @count_of(name) == (old self).count_of(name) }

  @riders = @riders.reversed().map(turned)
  @is_turned = not @is_turned
}

fn turned(rider: Rider) -> Rider {
  var bird = rider.bird
  bird.steady()
  bird.flick()
  Rider { bird, depth: travel - rider.depth }
}

// Hangs its birds at rest, fender to fender from the top, in the order that they're in.
pub fn Pole.line_up(edit self) {
  claim is_lined_up(old self, self)
  claim every name: Name { @count_of(name) == (old self).count_of(name) }

  for i in 0..@riders.size {
    @riders[i].depth = @ceiling(i)
    @riders[i].bird.steady()
  }
}

// Moves the pole's birds on to the given tick.
pub fn Pole.step(edit self, tick: Int) {
  // The rules below are judged by the finish and the tunings, so a step mustn't change those.
  claim @finish == old @finish and @is_turned == old @is_turned
  claim every i, now in @riders { now.bird.body.tuning == (old @riders)[i].bird.body.tuning }

  // The birds are in the order that they were, and the rules of the tape and the collar hold.
  claim @riders.size == old @riders.size
  claim every i, now in @riders { now.bird.name == (old @riders)[i].bird.name }
  claim every i, now in @riders { is_marked_truly((old @riders)[i].bird, now.bird, tick) }
  claim every i, now in @riders { is_moved_truly((old @riders)[i], now, @floor(i + 1)) }
  claim every now in @riders { now.bird.body.is_held_truly(@finish) }
  claim every i, now in @riders {
    @is_loaded_truly(i, Body { ..(old @riders)[i].bird.body, lean: now.bird.body.lean })
  }

  claim every i, now in @riders {
    @is_falling_truly(i, Body { ..(old @riders)[i].bird.body, lean: now.bird.body.lean })
  }

  if @riders.is_empty() { return }
  @slide(tick)
  @accelerate()
}

// Works out each bird's motion for the next tick.
fn Pole.accelerate(edit self) {
  claim @riders.size == old @riders.size and @finish == old @finish
  claim every i, now in @riders { is_in_place((old @riders)[i], now) }
  claim every now in @riders { now.bird.body.is_held_truly(@finish) }
  claim every i in 0..@riders.size { @is_loaded_truly(i, (old @riders)[i].bird.body) }
  claim every i in 0..@riders.size { @is_falling_truly(i, (old @riders)[i].bird.body) }

  (sliders, closing) = (@riders.map(rider => rider.slider(@finish)), @closing_speeds())
  presses = crowd.settle(sliders, closing)
  for i in 0..@riders.size {
    invariant @riders.size == old @riders.size and @finish == old @finish
    invariant every j in i..@riders.size { identical(@riders[j], (old @riders)[j]) }
    invariant every j in 0..@riders.size { @riders[j].depth == (old @riders)[j].depth }
    invariant every j in 0..i {
      identical(@riders[j].bird.body.motion.speed, crowd.speed(sliders, presses, j))
    }

    invariant every j in 0..i {
      identical(@riders[j].bird.body.load, sliders[j].load + (presses[j] - presses[j + 1]))
    }

    invariant every j in 0..i {
      was = (old @riders)[j].bird.body
      if was.is_loose() and presses[j] - presses[j + 1] >= 0.0 {
        @riders[j].bird.body.has_fallen_from(was)
      }
    }

    @riders[i].bird.accelerate(@finish, presses[i] - presses[i + 1])
  }

  // The birds have just the speeds that the presses were checked against.
  prove every j in -1..=@riders.size { identical(@speed_of(j), crowd.speed(sliders, presses, j)) }
  prove every gap in 0..=@riders.size { presses[gap] >= 0.0 }
  prove every gap in 0..=@riders.size { presses[gap] == 0.0 or @is_meeting(gap) }
  prove every j in 0..@riders.size {
    identical(sliders[j].load, (old @riders)[j].bird.body.own_load(@finish))
  }

  prove every j in 0..@riders.size { @is_loaded_truly(j, (old @riders)[j].bird.body) } by {
    presses_only_push(sliders[j].load, presses[j], presses[j + 1])
  }

  prove every j in 0..@riders.size { @is_falling_truly(j, (old @riders)[j].bird.body) } by {
    presses_only_push(sliders[j].load, presses[j], presses[j + 1])
  }
}

// The lowest bird goes first, which makes room for those that follow it.
fn Pole.slide(edit self, tick: Int) {
  claim @riders.size == old @riders.size
  claim every i, now in @riders { now.bird.name == (old @riders)[i].bird.name }
  claim every i, now in @riders { is_marked_truly((old @riders)[i].bird, now.bird, tick) }
  claim every i, now in @riders { is_moved_truly((old @riders)[i], now, @floor(i + 1)) }
  claim every i, now in @riders {
    identical(now.bird.body, Body { ..(old @riders)[i].bird.body, lean: now.bird.body.lean })
  }

  for i in reverse 0..@riders.size {
    // The riders from `i` on have moved, and those above them haven't.
    invariant @riders.size == old @riders.size
    invariant every j in 0..i { identical(@riders[j], (old @riders)[j]) }
    invariant every j in i..@riders.size {
      is_moved_truly((old @riders)[j], @riders[j], @floor(j + 1))
    }

    from = @riders[i].depth
    to = (from + @riders[i].wanted_drop()).clamp(@ceiling(i), @floor(i + 1))
    @riders[i].depth = to
    @riders[i].bird.advance(tick, to - from)
  }
}

const nanometers_a_meter = 1e9

fn Rider.wanted_drop(self) -> Int {
  (@bird.body.motion.speed * tick_seconds * nanometers_a_meter).to_int_clamped(-travel, travel)
}

fn Rider.slider(self, finish: Finish) -> Slider {
  held = @bird.body
  Slider { load: held.own_load(finish), grip: held.collar(finish).grip(), give: held.give() }
}

// The free length of pole above the rider at `index`. Past the last one, it's the length below it.
pub fn Pole.room_above(self, index: Size) -> Int { @floor(index) + spacing - @ceiling(index) }

// Whether a rider is under a millimeter above where it would be if it and those below it were piled
// on the stand.
pub fn Pole.is_down(self, index: Size) -> Bool {
  travel - (@riders.size - 1 - index) * spacing - @riders[index].depth < millimeter
}

// Whether its birds have come down, and are piled on the stand. A full pole's can't go anywhere.
pub fn Pole.has_run_down(self) -> Bool {
  top = @riders.first() else return false
  @is_down(0) and top.depth > millimeter
}

fn Pole.closing_speeds(self) -> List<F64> {
  List.filled_by(@riders.size + 1, i => F64(@room_above(i)) / nanometers_a_meter / tick_seconds)
}
