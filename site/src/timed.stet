// The toy with a stopwatch for each bird. Whatever is done to it is passed on to the toy just as it
// came, and the stopwatches then take note.
import ./bird { Name }
import ./collar { Finish }
import ./run { Placing, Run }
import ./stopwatch { Arrival, Handling, Sighting, Stopwatch }
import ./toy { Riding, Toy }
import ./tuning { Tuning }

part proofs/timed

pub type Timed {
  pub readonly toy: Toy,
  stopwatches: List<Stopwatch>,

  // A racer that has come in still counts after it has been moved or has started again.
  arrivals: List<Arrival> = [],

  // The runs that have ended and are waiting for the logbook, in the order that they go in.
  ended: List<Run> = [],
}
  claim @stopwatches.size == Name.all.size
  // For as long as a run lasts, its bird is on a pole, with the tuning and the finish that it began
  // with.
  claim every name: Name { is_as_begun(@stopwatches[Int(name)], @toy, name) }

pub fn Timed.new(take toy: Toy) -> Timed {
  claim result.ended.is_empty() and every name: Name { result.stopwatch_of(name) == :unused }

  Timed { toy, stopwatches: List.filled(Name.all.size, Stopwatch.unused) }
}

pub fn Timed.stopwatch_of(self, name: Name) -> read Stopwatch { @stopwatches[Int(name)] }

// The place and time that a pole shows, if a racer has come in on it.
pub fn Timed.placing_on(self, which: Size) -> Placing? {
  for rider in @toy.poles[which].riders {
    if @stopwatch_of(rider.bird.name) is :stopped(done) and done.placing() is some(placed) {
      return placed
    }
  }

  none
}

pub fn Timed.take_ended(edit self) -> List<Run> {
  claim result == old @ended and identical(self, Timed { ..old self, ended: [] })

  replace(edit @ended, [])
}

// It's none for a bird that's on no pole.
fn sighting(seen: Toy, name: Name) -> Sighting? {
  claim (result is none) == (seen.place_of(name) is none)
  claim if result is some(now) and seen.place_of(name) is some(at) {
    below = seen.poles[at.pole].riders.size - 1 - at.index
    now.tick == seen.tick
      and now.pecks == seen.bird(name).tape.total
      and now.tuning == seen.bird(name).body.tuning
      and now.finish == seen.poles[at.pole].finish
      and now.depth == seen.poles[at.pole].riders[at.index].depth
      and now.is_alone == (at.index == 0 and below == 0)
      and now.is_down == (now.depth > (440 - 88 * below - 1) * 1_000_000)
  }

  Riding { place, on, rider } = try seen.riding(name)
  Sighting {
    tick: seen.tick,
    pecks: rider.bird.tape.total,
    tuning: rider.bird.body.tuning,
    finish: on.finish,
    depth: rider.depth,
    is_alone: on.riders.size == 1,
    is_down: on.is_down(place.index),
  }
}

pub fn Timed.step(edit self) {
  claim is_done_truly(old self, self, :step)
  claim every name: Name { is_kept_up(old self, self, name) }

  @toy.step()
  @follow()
}

fn Timed.follow(edit self) {
  claim identical(@toy, old @toy) and is_counted_once(old self, self)
  claim every name: Name { is_kept_up(old self, self, name) }

  var ended = List<Run>()
  for at, name in Name.all {
    invariant every each: Name {
      if Int(each) < at {
        is_kept_up(old self, self, each)
      } else {
        @stopwatch_of(each) == (old self).stopwatch_of(each)
      }
    }

    invariant every one: Run {
      ended.count(each => each == one)
        == if has_just_ended(old @stopwatches, @stopwatches, one) { 1 } else { 0 }
    }

    race = @stopwatch_of(name).started() else continue
    now = sighting(@toy, name) else panic("a running bird has left its pole")
    done = @stopwatches[Int(name)].follow(name, now, @toy.is_still(), @arrivals) else continue
    if done.placing() is some(placed) {
      @arrivals.push(Arrival { race, hundredths: placed.hundredths })
    }

    ended.push(done)
  }

  ended.sort_by(done => turn_of(@toy, done.bird))
  @ended.append(ended)
}

// Runs that end together go in by pole number, lowest bird first.
fn turn_of(seen: Toy, name: Name) -> (Int, Int) {
  place = seen.place_of(name) else panic("a running bird has left its pole")
  (place.pole, -place.index)
}

pub fn Timed.flick(edit self, name: Name) {
  claim is_done_truly(old self, self, :flick(name)) and is_set_off(old self, self, name, :flicked)
  claim every other: Name {
    other == name or is_left_alone((old self).stopwatch_of(other), @stopwatch_of(other))
  }

  @toy.flick(name)
  @set_off(name, :flicked)
}

pub fn Timed.turn_over(edit self, which: Size) {
  claim is_done_truly(old self, self, :turn_over(which))
  claim every name: Name {
    if @toy.place_of(name)?.pole == which {
      is_set_off(old self, self, name, :turned)
    } else {
      is_left_alone((old self).stopwatch_of(name), @stopwatch_of(name))
    }
  }

  @toy.turn_over(which)
  for at, name in Name.all {
    invariant every each: Name {
      if Int(each) < at and @toy.place_of(each)?.pole == which {
        is_set_off(old self, self, each, :turned)
      } else {
        is_left_alone((old self).stopwatch_of(each), @stopwatch_of(each))
      }
    }

    if @toy.place_of(name)?.pole == which { @set_off(name, :turned) }
  }
}

// Every run starts here.
fn Timed.set_off(edit self, name: Name, handling: Handling) {
  // No bird gets a flying start at a place or a record.
  proved require if sighting(@toy, name) is some(start) and start.depth < 1_000_000 {
    @toy.bird(name).body.is_just_flicked_from_rest()
  }

  claim identical(@toy, old @toy)
    and @ended == old @ended
    and is_set_off(old self, self, name, handling)
  claim every other: Name {
    other == name or is_left_alone((old self).stopwatch_of(other), @stopwatch_of(other))
  }

  now = sighting(@toy, name) else return
  @stopwatches[Int(name)].set_off(now, handling)
  if @stopwatches.count(each => each.could_race(now.tick)) >= 2 {
    for edit each in @stopwatches {
      if each.could_race(now.tick) and edit each is :running(descent) { descent.is_racing = true }
    }
  }

  // A race is forgotten once nobody is left in it.
  @arrivals.retain(arrival => @stopwatches.any(each => each.started() == arrival.race))
}

pub fn Timed.hang(edit self, name: Name, on: Size, depth: Int) -> Bool {
  claim is_done_truly(old self, self, :hang(name, on, depth))
  claim if result {
    is_scrapped((old self).stopwatch_of(name), @stopwatch_of(name), :moved)
      and every other: Name { other == name or is_kept_up(old self, self, other) }
  } else {
    identical(self, old self)
  }

  if not @toy.hang(name, on, depth) { return false }
  @stopwatches[Int(name)].scrap_or_clear(:moved)
  proof toy.others_are_undisturbed(old @toy, @toy, name)

  // The pole's other birds have company now, and may even be down, without a tick having passed.
  @follow()
  true
}

pub fn Timed.line_up(edit self) {
  claim is_done_truly(old self, self, :line_up) and @ended == old @ended
  claim every name: Name {
    if (old @toy).place_of(name) is not none {
      is_moved((old self).stopwatch_of(name), @stopwatch_of(name))
    } else {
      @stopwatch_of(name) == (old self).stopwatch_of(name)
    }
  }

  // No run goes on from before, so none can be logged with part of a pole done twice.
  claim every name: Name { @stopwatch_of(name) is not :running(_) }

  for at, name in Name.all {
    invariant every each: Name {
      if Int(each) < at and @toy.place_of(each) is not none {
        is_moved((old @stopwatches)[Int(each)], @stopwatches[Int(each)])
      } else {
        @stopwatches[Int(each)] == (old @stopwatches)[Int(each)]
      }
    }

    if @toy.place_of(name) is not none { @stopwatches[Int(name)].scrap_or_clear(:moved) }
  }

  @toy.line_up()
}

pub fn Timed.put_away(edit self, name: Name) {
  claim is_done_truly(old self, self, :put_away(name))
  claim is_scrapped((old self).stopwatch_of(name), @stopwatch_of(name), :boxed)
  claim every other: Name {
    other == name or @stopwatch_of(other) == (old self).stopwatch_of(other)
  }

  @toy.put_away(name)
  @stopwatches[Int(name)].scrap_or_clear(:boxed)
  proof toy.others_are_undisturbed(old @toy, @toy, name)
}

pub fn Timed.pick_up(edit self, name: Name) {
  require @toy.held() is none

  claim is_done_truly(old self, self, :pick_up(name))
  claim is_scrapped((old self).stopwatch_of(name), @stopwatch_of(name), :picked_up)
  claim every other: Name {
    other == name or @stopwatch_of(other) == (old self).stopwatch_of(other)
  }

  @toy.pick_up(name)
  @stopwatches[Int(name)].scrap_or_clear(:picked_up)
  proof toy.others_are_undisturbed(old @toy, @toy, name)
}

pub fn Timed.put_back(edit self) -> Size? {
  claim is_done_truly(old self, self, :put_back)
  claim every name: Name { is_kept_up(old self, self, name) }

  full = @toy.put_back()
  @follow()
  full
}

pub fn Timed.retune(edit self, name: Name, tuning: Tuning) {
  claim is_done_truly(old self, self, :retune(name, tuning))
  claim every each: Name {
    if each == name and (old @toy).bird(name).body.tuning != tuning {
      is_scrapped((old self).stopwatch_of(each), @stopwatch_of(each), :retuned)
    } else {
      @stopwatch_of(each) == (old self).stopwatch_of(each)
    }
  }

  if @toy.bird(name).body.tuning != tuning { @stopwatches[Int(name)].scrap_or_clear(:retuned) }
  @toy.retune(name, tuning)
}

pub fn Timed.refinish(edit self, which: Size, finish: Finish) {
  claim is_done_truly(old self, self, :refinish(which, finish))
  claim every name: Name {
    if (old @toy).poles[which].finish != finish and @toy.place_of(name)?.pole == which {
      is_scrapped((old self).stopwatch_of(name), @stopwatch_of(name), :refinished)
    } else {
      @stopwatch_of(name) == (old self).stopwatch_of(name)
    }
  }

  if @toy.poles[which].finish != finish {
    for at, name in Name.all {
      invariant identical(@toy, old @toy)
        and @ended == old @ended
        and @stopwatches.size == Name.all.size
      invariant every each: Name {
        if Int(each) < at and @toy.place_of(each)?.pole == which {
          is_scrapped((old @stopwatches)[Int(each)], @stopwatches[Int(each)], :refinished)
        } else {
          @stopwatches[Int(each)] == (old @stopwatches)[Int(each)]
        }
      }

      if @toy.place_of(name)?.pole == which { @stopwatches[Int(name)].scrap_or_clear(:refinished) }
    }
  }

  @toy.refinish(which, finish)
}
