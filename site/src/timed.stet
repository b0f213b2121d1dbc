// The toy with a stopwatch for each bird. Whatever is done to it is passed on to the toy just as it
// came, and the stopwatches then take note.
import ./bird { Name }
import ./collar { Finish }
import ./run { Placing, Run }
import ./stopwatch { Arrival, Scrap, Sighting, Stopwatch }
import ./toy { Toy }
import ./tuning { Tuning }

pub type Timed {
  pub readonly toy: Toy,
  watches: List<Stopwatch>,

  // A racer that has come in still counts after it has been moved or has started again.
  arrivals: List<Arrival> = [],

  // The runs that have ended and are waiting for the logbook, in the order that they go in.
  ended: List<Run> = [],
}
  claim @watches.size == Name.all.size

// No bird starts out with a run.
pub fn Timed.new(take toy: Toy) -> Timed {
  Timed { toy, watches: List.filled(Name.all.size, Stopwatch.unused) }
}

pub fn Timed.watch(self, name: Name) -> read Stopwatch { @watches[Int(name)] }

// The place and time that a pole shows, if a racer has come in on it.
pub fn Timed.placing_on(self, which: Size) -> Placing? {
  for rider in @toy.poles[which].riders {
    if @watch(rider.bird.name) is :stopped(done) and done.placing() is some(placed) {
      return placed
    }
  }

  none
}

pub fn Timed.take_ended(edit self) -> List<Run> { replace(edit @ended, []) }

// It's none for a bird that's on no pole.
fn sighting(seen: Toy, name: Name) -> Sighting? {
  place = try seen.place_of(name)
  on = seen.poles[place.pole]
  rider = on.riders[place.index]
  Sighting {
    tick: seen.tick,
    pecks: rider.bird.tape.total,
    tuning: rider.bird.body.tuning,
    finish: on.finish,
    depth: rider.depth,
    is_alone: on.riders.size == 1,
    is_down: on.is_down(place.index),
  }
}

pub fn Timed.step(edit self) {
  @toy.step()
  @follow()
}

fn Timed.follow(edit self) {
  var ended = List<Run>()
  for name in Name.all {
    race = @watch(name).started() else continue
    now = sighting(@toy, name) else panic("a running bird has left its pole")
    done = @watches[Int(name)].follow(name, now, @toy.is_still(), @arrivals) else continue
    if done.placing() is some(placed) {
      @arrivals.push(Arrival { race, hundredths: placed.hundredths })
    }

    ended.push(done)
  }

  ended.sort_by(done => turn_of(@toy, done.bird))
  @ended.append(ended)
}

// Runs that end together go in by pole number, lowest bird first.
fn turn_of(seen: Toy, name: Name) -> (Int, Int) {
  place = seen.place_of(name) else panic("a running bird has left its pole")
  (place.pole, -place.index)
}

pub fn Timed.flick(edit self, name: Name) {
  @toy.flick(name)
  @set_off(name, :flicked)
}

pub fn Timed.turn_over(edit self, which: Size) {
  @toy.turn_over(which)
  for name in Name.all {
    if @toy.whereabouts(name) == :on_pole(which) { @set_off(name, :turned) }
  }
}

fn Timed.set_off(edit self, name: Name, cause: Scrap) {
  now = sighting(@toy, name) else return
  @watches[Int(name)].set_off(now, cause)
  if @watches.count(each => each.could_race(now.tick)) >= 2 {
    for edit each in @watches {
      if each.could_race(now.tick) and edit each is :running(descent) { descent.is_racing = true }
    }
  }

  // A race is forgotten once nobody is left in it.
  @arrivals.retain(arrival => @watches.any(each => each.started() == arrival.race))
}

pub fn Timed.hang(edit self, name: Name, on: Size, depth: Int) -> Bool {
  if not @toy.hang(name, on, depth) { return false }
  @watches[Int(name)].scrap(:moved)

  // The pole's other birds have company now, and may even be down, without a tick having passed.
  @follow()
  true
}

pub fn Timed.put_away(edit self, name: Name) {
  @toy.put_away(name)
  @watches[Int(name)].scrap(:boxed)
}

pub fn Timed.pick_up(edit self, name: Name) {
  require @toy.held() is none

  @toy.pick_up(name)
  @watches[Int(name)].scrap(:picked_up)
}

pub fn Timed.put_back(edit self) -> Size? {
  full = @toy.put_back()
  @follow()
  full
}

pub fn Timed.retune(edit self, name: Name, tuning: Tuning) {
  if @toy.bird(name).body.tuning != tuning { @watches[Int(name)].scrap(:retuned) }
  @toy.retune(name, tuning)
}

pub fn Timed.refinish(edit self, which: Size, finish: Finish) {
  is_changed = @toy.poles[which].finish != finish
  @toy.refinish(which, finish)
  for name in Name.all {
    if is_changed and @toy.whereabouts(name) == :on_pole(which) {
      @watches[Int(name)].scrap(:refinished)
    }
  }
}
