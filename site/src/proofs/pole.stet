// What the claims in pole.stet and pole_step.stet are written with, and then their lemmas.
part of pole

// How many of its riders have a name.
pub spec fn Pole.count_of(self, name: Name) -> Int {
  @riders.count(rider => rider.bird.name == name)
}

// Whether two poles differ in nothing but the bird with this name.
pub spec fn is_same_but_for(name: Name, before: Pole, after: Pole) -> Bool {
  identical(
    after.riders.filter(rider => rider.bird.name != name),
    before.riders.filter(rider => rider.bird.name != name),
  )
    and after.finish == before.finish
    and after.is_turned == before.is_turned
}

// Whether two poles have the same birds at the same depths.
pub spec fn has_same_layout(before: Pole, after: Pole) -> Bool {
  after.riders.size == before.riders.size and every i, now in after.riders {
    now.bird.name == before.riders[i].bird.name and now.depth == before.riders[i].depth
  }
}

// Whether a collar could be at a depth without its fender overlapping any of these riders'.
pub spec fn is_free(riders: [Rider], depth: Int) -> Bool {
  0 <= depth <= travel and every rider in riders { (rider.depth - depth).abs() >= spacing }
}

pub spec fn has_room(riders: [Rider]) -> Bool {
  any depth: Int { is_free(riders, depth) }
}

pub spec fn is_nearest_free(riders: [Rider], depth: Int, wanted: Int) -> Bool {
  is_free(riders, depth) and every other: Int {
    if is_free(riders, other) { (depth - wanted).abs() <= (other - wanted).abs() }
  }
}

// Under a millimeter from the top, a bird is flicked as if it had just been hung there by hand.
// Lower down, it's flicked as it is.
pub spec fn is_flicked_truly(before: Rider, after: Bird) -> Bool {
  was = if before.depth < 1_000_000 { hung_by_hand(before.bird) } else { before.bird }
  identical(after.body, body.flicked(was.body)) and is_kept(was, after)
}

// Each bird is where it was on the wood, so it has the same neighbors.
pub spec fn is_end_for_end(before: Pole, after: Pole) -> Bool {
  after.is_turned != before.is_turned
    and after.riders.size == before.riders.size
    and every i, rider in after.riders {
      was = before.riders[after.riders.size - 1 - i]
      rider.depth == travel - was.depth and is_kept(was.bird, rider.bird)
    }
}

// The pole has the same birds in the same order, at rest and 88 mm apart from the top. Nothing in
// any of them differs from one that was hung by hand.
pub spec fn is_lined_up(before: Pole, after: Pole) -> Bool {
  after.finish == before.finish
    and after.is_turned == before.is_turned
    and after.riders.size == before.riders.size
    and every i, now in after.riders {
      was = before.riders[i].bird
      now.depth == i * 88_000_000
        and is_kept(was, now.bird)
        and identical(now.bird.body, Body(was.body.tuning))
        and identical(now.bird, hung_by_hand(was))
    }
}

// What a bird comes to when it's hung on a pole of its own.
fn hung_by_hand(take bird: Bird) -> Bird {
  var alone = Pole()
  alone.hang(bird, Spot { index: 0, depth: 0 })
  alone.take_off(0)
}

// A collar bears just the load that it would `alone`, unless it's meeting something. Only what's
// below can take from that load, and only what's above can add to it.
spec fn Pole.is_loaded_truly(self, index: Size, alone: Body) -> Bool {
  (load, own) = (@riders[index].bird.body.load, alone.own_load(@finish))
  (if load < own { @is_meeting(index + 1) }) and (if load > own { @is_meeting(index) })
}

// Nothing holds a straight collar in mid-pole. It falls unless it's meeting what's below it.
spec fn Pole.is_falling_truly(self, index: Size, before: Body) -> Bool {
  if before.is_loose() and not @is_meeting(index + 1) {
    @riders[index].bird.body.has_fallen_from(before)
  }
}

// Whether the gap above the rider at `index` is shut, or will be in the next tick, to within a
// micrometer. Past the last rider, it's the gap above the stand.
spec fn Pole.is_meeting(self, index: Size) -> Bool {
  top = if index > 0 { @riders[index - 1].depth + spacing } else { 0 }
  bottom = if index < @riders.size { @riders[index].depth } else { travel + spacing }
  @speed_of(index - 1) - @speed_of(index) >= F64(bottom - top) / 1e9 / tick_seconds - 0.002
}

// The ends of the pole don't move.
spec fn Pole.speed_of(self, index: Int) -> F64 {
  if 0 <= index < @riders.size { @riders[index].bird.body.motion.speed } else { 0.0 }
}

spec fn is_in_place(before: Rider, after: Rider) -> Bool {
  after.depth == before.depth
    and is_kept(before.bird, after.bird)
    and bird.is_unmarked(before.bird, after.bird)
}

// A collar that has stopped stays put. One that's slipping does go down, unless it's hard against
// the bird below or the stand.
spec fn is_moved_truly(before: Rider, after: Rider, floor: Int) -> Bool {
  speed = before.bird.body.motion.speed
  (if speed == 0.0 { after.depth == before.depth })
    and (if 0.00001 <= speed <= 1000.0 { after.depth > before.depth or after.depth == floor })
}

proof fn presses_only_push(own: F64, above: F64, below: F64) {
  require above >= 0.0, below >= 0.0

  claim if own + (above - below) < own { below != 0.0 }
  claim if own + (above - below) > own { above != 0.0 }
  claim if below == 0.0 { above - below >= 0.0 }
}
