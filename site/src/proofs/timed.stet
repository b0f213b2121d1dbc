// What the claims in timed.stet are written with.
part of timed

spec fn is_as_begun(watch: Stopwatch, seen: Toy, name: Name) -> Bool {
  if watch is :running(descent) {
    seen.place_of(name) is some(place)
      and seen.poles[place.pole].finish == descent.start.finish
      and seen.bird(name).body.tuning == descent.start.tuning
  }
}

type Deed =
  | step
  | flick(Name)
  | turn_over(Size)
  | hang(Name, Size, Int)
  | line_up
  | put_away(Name)
  | pick_up(Name)
  | put_back
  | retune(Name, Tuning)
  | refinish(Size, Finish)

// What a toy with no stopwatches would come to.
fn untimed(take bare: Toy, deed: Deed) -> Toy {
  match deed {
    :step => bare.step()
    :flick(name) => bare.flick(name)
    :turn_over(which) => bare.turn_over(which)
    :hang(name, on, depth) => _ = bare.hang(name, on, depth)
    :line_up => bare.line_up()
    :put_away(name) => bare.put_away(name)
    :pick_up(name) => bare.pick_up(name)
    :put_back => _ = bare.put_back()
    :retune(name, tuning) => bare.retune(name, tuning)
    :refinish(which, finish) => bare.refinish(which, finish)
  }

  bare
}

// The rules for everything that's done. The toy does just what an untimed one would. The runs that
// wait for the logbook gain one for each stopwatch that has just stopped, and nothing else.
spec fn is_done_truly(before: Timed, after: Timed, deed: Deed) -> Bool {
  identical(after.toy, untimed(before.toy, deed)) and is_counted_once(before, after)
}

spec fn is_counted_once(before: Timed, after: Timed) -> Bool {
  every one: Run {
    after.ended.count(each => each == one)
      == before.ended.count(each => each == one)
        + (if has_just_ended(before.stopwatches, after.stopwatches, one) { 1 } else { 0 })
  }
}

spec fn has_just_ended(before: [Stopwatch], after: [Stopwatch], one: Run) -> Bool {
  before[Int(one.bird)] is :running(_) and after[Int(one.bird)] == :stopped(one)
}

// A bird's stopwatch has kept up with it, by the rule of a run.
spec fn is_kept_up(before: Timed, after: Timed, name: Name) -> Bool {
  now = sighting(after.toy, name) else return after.stopwatch_of(name) == before.stopwatch_of(name)
  stopwatch.is_followed(
    before.stopwatch_of(name),
    after.stopwatch_of(name),
    name,
    now,
    after.toy.is_still(),
  )
}

// A run that was under way has been scrapped, and none has started.
spec fn is_scrapped(before: Stopwatch, after: Stopwatch, handling: Handling) -> Bool {
  if before is :running(_) { after == :scrapped(handling) } else { after is not :running(_) }
}

// A run has been scrapped by moving, and a result has gone, along with any place that it had.
spec fn is_moved(before: Stopwatch, after: Stopwatch) -> Bool {
  is_scrapped(before, after, :moved) and after is not :stopped(_)
}

// A bird on a pole has started a run from just as it is, unless it's down.
spec fn is_set_off(before: Timed, after: Timed, name: Name, handling: Handling) -> Bool {
  now = sighting(after.toy, name) else return after.stopwatch_of(name) == before.stopwatch_of(name)
  if now.is_down {
    return is_scrapped(before.stopwatch_of(name), after.stopwatch_of(name), handling)
  }

  after.stopwatch_of(name) is :running(fresh)
    and fresh.start == now
    and fresh.is_shared == not now.is_alone
    and (fresh.gained_depth, fresh.gained_tick) == (now.depth, now.tick)
}

// Nothing has happened to a stopwatch, unless it's that its bird has been joined in a race.
spec fn is_left_alone(before: Stopwatch, after: Stopwatch) -> Bool {
  after == before
    or (before is :running(was) and after == :running(stopwatch.Descent { ..was, is_racing: true }))
}
