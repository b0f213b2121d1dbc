// Compares the timed toy with a plain referee, who watches a bare toy and goes by "Runs and races"
// in README.md. It keeps its own numbers and working, so that one slip can't change both.
import ./bird { Name }
import ./collar { Finish }
import ./run { Completion, Ending, Run }
import ./timed { Timed }
import ./toy { Toy }
import ./tuning { Tuning }

const mm = 1_000_000

// `depths` has the bird's depth at each tick at which it had got another millimeter lower.
data Attempt {
  name: Name,
  tick: Int,
  pecks: Int,
  depths: List<(Int, Int)>,
  is_shared: Bool = false,
  is_racing: Bool = false,
}

// `placed` has the starting tick and the time of every run that has had a place.
data Referee {
  toy: Toy,
  open: List<Attempt> = [],
  placed: List<(Int, Int)> = [],
  log: List<Run> = [],
}

fn riding(toy: Toy, which: Size) -> List<Name> {
  toy.poles[which].riders.map(rider => rider.bird.name)
}

fn Referee.scrap(edit self, names: [Name]) { @open.retain(attempt => not names.has(attempt.name)) }

fn Referee.start(edit self, name: Name) {
  @scrap([name])
  place = @toy.place_of(name) else return
  riders = @toy.poles[place.pole].riders
  depth = riders[place.index].depth
  if depth > (439 - 88 * riders.count(other => other.depth > depth)) * mm { return }
  now = @toy.tick
  @open.push(Attempt {
    name,
    tick: now,
    pecks: @toy.bird(name).tape.total,
    depths: [(now, depth)],
    is_shared: riders.size > 1,
  })

  field = @open
    .filter(each => each.tick == now and each.depths[0].1 < mm and not each.is_shared)
    .map(each => each.name)
  for edit attempt in @open {
    if field.size > 1 and field.has(attempt.name) { attempt.is_racing = true }
  }
}

fn Referee.look(edit self) {
  if @open.is_empty() { return }
  now = @toy.tick
  for on in @toy.poles {
    for i, rider in reverse on.riders {
      at = @open.find_where(attempt => attempt.name == rider.bird.name) else continue
      edit attempt = @open[at]
      if on.riders.size > 1 { attempt.is_shared = true }
      if rider.depth >= attempt.depths[attempt.depths.size - 1].1 + mm {
        attempt.depths.push((now, rider.depth))
      }

      is_down = rider.depth > (439 - 88 * (on.riders.size - 1 - i)) * mm
      is_stuck = @toy.is_still() or now - attempt.depths[attempt.depths.size - 1].0 == 4000
      if not (is_down or is_stuck) { continue }

      over = @open.remove(at)
      hundredths = (now - over.tick) / 20
      var place: Int? = none
      if is_down and over.is_racing and not over.is_shared {
        place = 1 + @placed.count(other => other.0 == over.tick and other.1 < hundredths)
        @placed.push((over.tick, hundredths))
      }

      pecks = rider.bird.tape.total - over.pecks
      @log.push(Run {
        bird: over.name,
        tuning: rider.bird.body.tuning,
        finish: on.finish,
        from: over.depths[0].1 / mm,
        is_shared: over.is_shared,
        ending: if is_down {
          Ending.completed(Completion { hundredths, pecks, place })
        } else {
          Ending.stalled(rider.depth / mm)
        },
      })
    }
  }
}

type Which = Int where 0 <= it <= 3

// Most birds are hung at the top, where races start, or near the foot, where runs are soon over.
table Height | depth: Int {
  top        | 0
  just_below | 1_000_000
  middle     | 200_000_000
  low        | 352_000_000
  foot       | 440_000_000
}

type Move =
  | hang(Name, Which, Height)
  | put_away(Name)
  | pick_up(Name)
  | put_back
  | flick(Name)
  | flick_all
  | retune(Name, Tuning)
  | refinish(Which, Finish)
  | turn_over(Which)
  | line_up
  | wait(u8)

fn make(edit timed: Timed, edit referee: Referee, move: Move) {
  match move {
    :hang(name, on, height) => {
      _ = timed.hang(name, on, height.depth)
      if referee.toy.hang(name, on, height.depth) { referee.scrap([name]) }
    }
    :put_away(name) => {
      timed.put_away(name)
      referee.toy.put_away(name)
      referee.scrap([name])
    }
    :pick_up(name) => if timed.toy.held() is none {
      timed.pick_up(name)
      referee.toy.pick_up(name)
      referee.scrap([name])
    }
    :put_back => expect timed.put_back() == referee.toy.put_back()
    :flick(name) => {
      timed.flick(name)
      if referee.toy.place_of(name) is some(place) {
        depth = referee.toy.poles[place.pole].riders[place.index].depth
        if depth < mm { expect referee.toy.hang(name, place.pole, depth) }
      }

      referee.toy.flick(name)
      referee.start(name)
    }
    :flick_all => for name in Name.all { make(edit timed, edit referee, :flick(name)) }
    :retune(name, tuning) => {
      if referee.toy.bird(name).body.tuning != tuning { referee.scrap([name]) }
      timed.retune(name, tuning)
      referee.toy.retune(name, tuning)
    }
    :refinish(which, finish) => {
      if referee.toy.poles[which].finish != finish { referee.scrap(riding(referee.toy, which)) }
      timed.refinish(which, finish)
      referee.toy.refinish(which, finish)
    }
    :turn_over(which) => {
      timed.turn_over(which)
      referee.toy.turn_over(which)
      for name in riding(referee.toy, which) { referee.start(name) }
    }
    :line_up => {
      timed.line_up()
      for which in 0..4 {
        names = riding(referee.toy, which)
        for i, name in names { expect referee.toy.hang(name, which, 88 * i * mm) }
        referee.scrap(names)
      }
    }
    :wait(time) => for _ in 0..4 * Int(time) {
      timed.step()
      referee.toy.step()
      referee.look()
    }
  }

  referee.look()
}

test "whatever is done, the toy moves as an untimed one does, and its runs are the referee's" (
  moves: [Move; 24],
) {
  set_time_limit(120s)

  // On oil, a race is over in a few seconds.
  var bare = Toy()
  for which in 0..4 {
    bare.refinish(which, :oiled)
    _ = bare.hang(Name.all[which], which, 0)
  }

  var timed = Timed(bare), referee = Referee { toy: bare }
  make(edit timed, edit referee, :flick_all)
  for move in moves { make(edit timed, edit referee, move) }
  while not referee.open.is_empty() { make(edit timed, edit referee, :wait(50)) }
  expect timed.toy == referee.toy and timed.take_ended() == referee.log
  expect Name.all.all(name => timed.stopwatch_of(name) is not :running(_))
}
