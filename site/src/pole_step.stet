// How a pole's birds move in one tick. Each collar slides at the speed that it has, and then the
// forces on it give its speed for the next tick.
part of pole

const nanometers_a_meter = 1e9

// Moves the pole's birds on to the given tick.
pub fn Pole.step(edit self, tick: Int) {
  // The rules below are judged by the finish and the tunings, so a step mustn't change those.
  claim @finish == old @finish and @is_turned == old @is_turned
  claim every i, now in @riders { now.bird.body.tuning == (old @riders)[i].bird.body.tuning }

  // The birds are in the order that they were, and the rules of the tape and the collar hold.
  claim @riders.size == old @riders.size
  claim every i, now in @riders { now.bird.name == (old @riders)[i].bird.name }
  claim every i, now in @riders { is_marked_truly((old @riders)[i].bird, now.bird, tick) }
  claim every i, now in @riders { is_moved_truly((old @riders)[i], now, @floor(i + 1)) }
  claim every now in @riders { now.bird.body.is_held_truly(@finish) }
  claim every i, now in @riders {
    @is_loaded_truly(i, Body { ..(old @riders)[i].bird.body, lean: now.bird.body.lean })
  }

  claim every i, now in @riders {
    @is_falling_truly(i, Body { ..(old @riders)[i].bird.body, lean: now.bird.body.lean })
  }

  if @riders.is_empty() { return }
  @slide(tick)
  @accelerate()
}

// The lowest bird goes first, which makes room for those that follow it.
fn Pole.slide(edit self, tick: Int) {
  claim @riders.size == old @riders.size
  claim every i, now in @riders { now.bird.name == (old @riders)[i].bird.name }
  claim every i, now in @riders { is_marked_truly((old @riders)[i].bird, now.bird, tick) }
  claim every i, now in @riders { is_moved_truly((old @riders)[i], now, @floor(i + 1)) }
  claim every i, now in @riders {
    identical(now.bird.body, Body { ..(old @riders)[i].bird.body, lean: now.bird.body.lean })
  }

  for i in reverse 0..@riders.size {
    // The riders from `i` on have moved, and those above them haven't.
    invariant @riders.size == old @riders.size
    invariant every j in 0..i { identical(@riders[j], (old @riders)[j]) }
    invariant every j in i..@riders.size {
      is_moved_truly((old @riders)[j], @riders[j], @floor(j + 1))
    }

    from = @riders[i].depth
    to = (from + @riders[i].wanted_drop()).clamp(@ceiling(i), @floor(i + 1))
    @riders[i].depth = to
    @riders[i].bird.advance(tick, to - from)
  }
}

fn Rider.wanted_drop(self) -> Int {
  (@bird.body.motion.speed * tick_seconds * nanometers_a_meter).to_int_clamped(-travel, travel)
}

// Works out each bird's motion for the next tick.
fn Pole.accelerate(edit self) {
  claim @riders.size == old @riders.size and @finish == old @finish
  claim every i, now in @riders { is_in_place((old @riders)[i], now) }
  claim every now in @riders { now.bird.body.is_held_truly(@finish) }
  claim every i in 0..@riders.size { @is_loaded_truly(i, (old @riders)[i].bird.body) }
  claim every i in 0..@riders.size { @is_falling_truly(i, (old @riders)[i].bird.body) }

  (sliders, closing) = (@riders.map(rider => rider.slider(@finish)), @closing_speeds())
  presses = crowd.settle(sliders, closing)
  for i in 0..@riders.size {
    invariant @riders.size == old @riders.size and @finish == old @finish
    invariant every j in i..@riders.size { identical(@riders[j], (old @riders)[j]) }
    invariant every j in 0..@riders.size { @riders[j].depth == (old @riders)[j].depth }
    invariant every j in 0..i {
      identical(@riders[j].bird.body.motion.speed, crowd.speed(sliders, presses, j))
    }

    invariant every j in 0..i {
      identical(@riders[j].bird.body.load, sliders[j].load + (presses[j] - presses[j + 1]))
    }

    invariant every j in 0..i {
      was = (old @riders)[j].bird.body
      if was.is_loose() and presses[j] - presses[j + 1] >= 0.0 {
        @riders[j].bird.body.has_fallen_from(was)
      }
    }

    @riders[i].bird.accelerate(@finish, presses[i] - presses[i + 1])
  }

  // The birds have just the speeds that the presses were checked against.
  prove every j in -1..=@riders.size { identical(@speed_of(j), crowd.speed(sliders, presses, j)) }
  prove every gap in 0..=@riders.size { presses[gap] >= 0.0 }
  prove every gap in 0..=@riders.size { presses[gap] == 0.0 or @is_meeting(gap) }
  prove every j in 0..@riders.size {
    identical(sliders[j].load, (old @riders)[j].bird.body.own_load(@finish))
  }

  prove every j in 0..@riders.size { @is_loaded_truly(j, (old @riders)[j].bird.body) } by {
    presses_only_push(sliders[j].load, presses[j], presses[j + 1])
  }

  prove every j in 0..@riders.size { @is_falling_truly(j, (old @riders)[j].bird.body) } by {
    presses_only_push(sliders[j].load, presses[j], presses[j + 1])
  }
}

fn Rider.slider(self, finish: Finish) -> Slider {
  held = @bird.body
  Slider { load: held.own_load(finish), grip: held.collar(finish).grip(), give: held.give() }
}

fn Pole.closing_speeds(self) -> List<F64> {
  List.filled_by(@riders.size + 1, i => F64(@room_above(i)) / nanometers_a_meter / tick_seconds)
}
