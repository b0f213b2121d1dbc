// What the claims in toy.stet are written with, and then their lemmas.
part of toy

spec fn places(poles: [Pole], box: [Bird], hand: Held?, name: Name) -> Int {
  poles.sum(each => each.count_of(name))
    + box.count(each => each.name == name)
    + (if hand?.bird.name == name { 1 } else { 0 })
}

// What a pole comes to when it's stepped by itself.
fn stepped(take alone: Pole, tick: Int) -> Pole {
  alone.step(tick)
  alone
}

// The clock is as it was. Any change to a pole starts the count toward stillness afresh, or else a
// collar that had lost its grip would hang there, waiting for a step.
spec fn is_clock_ready(before: Toy, after: Toy) -> Bool {
  after.tick == before.tick
    and (after.quiet_ticks == 0
      or (after.quiet_ticks == before.quiet_ticks and identical(after.poles, before.poles)))
}

// Whether a bird is on a pole, at rest, in the place among `others` that's nearest to a depth.
spec fn Toy.is_hung_near(self, name: Name, on: Size, others: [Rider], depth: Int) -> Bool {
  place = @place_of(name) else return false
  rider = @poles[place.pole].riders[place.index]
  place.pole == on
    and pole.is_nearest_free(others, rider.depth, depth)
    and identical(rider.bird.body, Body(rider.bird.body.tuning))
}

// What's done to one bird does nothing to another that's in the hand.
spec fn is_hand_left_alone(before: Toy, after: Toy, name: Name) -> Bool {
  if before.held() != name { identical(after.hand, before.hand) }
}

// On every pole, the birds other than this one are exactly as they were, and in the same order.
spec fn are_others_left_alone(before: Toy, after: Toy, name: Name) -> Bool {
  every i in 0..pole_count { pole.is_same_but_for(name, before.poles[i], after.poles[i]) }
}

// No bird has moved along a pole, or from one pole to another.
spec fn are_all_in_place(before: Toy, after: Toy) -> Bool {
  every i in 0..pole_count { pole.has_same_layout(before.poles[i], after.poles[i]) }
}

// Every bird has the marks and the tuning that it had, wherever it is now.
spec fn are_all_kept(before: Toy, after: Toy) -> Bool {
  every name: Name { is_kept(before.bird(name), after.bird(name)) }
}

// What a toy comes to when a bird is put in its box.
fn after_boxing(take toy: Toy, name: Name) -> Toy {
  toy.put_away(name)
  toy
}

// A bird goes back to the free place nearest to where it was taken from. It goes in the box only if
// it came from there, or if its pole is `full`.
spec fn is_put_back(held: Held, before: Toy, after: Toy, full: Size?) -> Bool {
  name = held.bird.name
  if held.from is some(perch) and pole.has_room(before.poles[perch.pole].riders) {
    full is none
      and after.is_hung_near(name, perch.pole, before.poles[perch.pole].riders, perch.depth)
  } else {
    full == held.from?.pole
      and after.whereabouts(name) == :in_box
      and identical(after.poles, before.poles)
  }
}

// A bird that was on a pole is still on it, with the same tuning, and the pole has the same finish.
pub spec fn is_undisturbed(before: Toy, after: Toy, name: Name) -> Bool {
  if before.place_of(name) is some(was) {
    after.place_of(name) is some(now)
      and now.pole == was.pole
      and after.poles[now.pole].finish == before.poles[was.pole].finish
      and after.bird(name).body.tuning == before.bird(name).body.tuning
  }
}

proof fn is_somewhere(toy: Toy, name: Name) {
  claim if toy.place_of(name) is none and toy.held() != name {
    any boxed in toy.box { boxed.name == name }
  }
}

proof fn rider_is_found(toy: Toy, on: Size, index: Size) {
  require on < toy.poles.size, index < toy.poles[on].riders.size

  spec name = toy.poles[on].riders[index].bird.name
  claim toy.place_of(name) == Place { pole: on, index } and toy.held() != name
  claim identical(toy.bird(name), toy.poles[on].riders[index].bird)

  prove places(toy.poles, toy.box, toy.hand, name) == 1
  prove toy.poles.without(on).sum(each => each.count_of(name)) == 0
  prove toy.poles[on].count_of(name) == 1
  if toy.place_of(name) is some(place) { prove toy.poles[place.pole].count_of(name) >= 1 }
}

proof fn boxed_is_found(toy: Toy, index: Size) {
  require index < toy.box.size

  spec name = toy.box[index].name
  claim toy.place_of(name) is none and toy.held() != name
  claim identical(toy.bird(name), toy.box[index])

  prove places(toy.poles, toy.box, toy.hand, name) == 1
  prove toy.box.count(each => each.name == name) == 1
  if toy.place_of(name) is some(place) { prove toy.poles[place.pole].count_of(name) >= 1 }
}

// No two birds have one name, so each is the one that its name finds.
proof fn each_is_found(toy: Toy) {
  claim every each in toy.poles {
    every rider in each.riders { identical(toy.bird(rider.bird.name), rider.bird) }
  }

  claim every boxed in toy.box { identical(toy.bird(boxed.name), boxed) }
  claim if toy.hand is some(held) { identical(toy.bird(held.bird.name), held.bird) }

  prove every on in 0..toy.poles.size {
    every index in 0..toy.poles[on].riders.size {
      identical(toy.bird(toy.poles[on].riders[index].bird.name), toy.poles[on].riders[index].bird)
    }
  } by {
    rider_is_found(toy, on, index)
  }

  prove every index in 0..toy.box.size {
    identical(toy.bird(toy.box[index].name), toy.box[index])
  } by {
    boxed_is_found(toy, index)
  }
}

// Whether each bird that's anywhere in `after` is as the one of its name was in `before`.
spec fn is_each_kept(before: Toy, after: Toy) -> Bool {
  (every each in after.poles {
    every rider in each.riders { is_kept(before.bird(rider.bird.name), rider.bird) }
  })
    and (every boxed in after.box { is_kept(before.bird(boxed.name), boxed) })
    and (if after.hand is some(held) { is_kept(before.bird(held.bird.name), held.bird) })
}

proof fn all_are_kept(before: Toy, after: Toy) {
  require is_each_kept(before, after)

  claim are_all_kept(before, after)
}

// Leaving a name out of a pole's riders removes the one at that bird's place, if it's on this pole.
proof fn only_one_is_left_out(toy: Toy, name: Name, on: Size) {
  require on < toy.poles.size

  spec riders = toy.poles[on].riders
  spec others = riders.filter(rider => rider.bird.name != name)
  claim if toy.place_of(name) is some(place) and place.pole == on {
    identical(others, riders[..place.index] + riders[place.index + 1..])
  } else {
    identical(others, riders)
  }

  prove every index in 0..riders.size {
    if riders[index].bird.name == name { toy.place_of(name) == Place { pole: on, index } }
  } by {
    rider_is_found(toy, on, index)
  }
}

proof fn held_is_on_no_pole(toy: Toy) {
  claim if toy.held() is some(name) {
    toy.place_of(name) is none and every each in toy.poles {
      identical(each.riders.filter(rider => rider.bird.name != name), each.riders)
    }
  }

  if toy.held() is some(name) {
    if toy.place_of(name) is some(place) { rider_is_found(toy, place.pole, place.index) }
  }
}

// Whether the pole that a bird was on has the same finish, and a rider with its name and tuning.
spec fn has_like_rider(before: Toy, after: Toy, name: Name) -> Bool {
  if before.place_of(name) is some(was) {
    after.poles[was.pole].finish == before.poles[was.pole].finish
      and any rider in after.poles[was.pole].riders {
        rider.bird.name == name
          and rider.bird.body.tuning == before.poles[was.pole].riders[was.index].bird.body.tuning
      }
  }
}

proof fn like_rider_is_the_bird(before: Toy, after: Toy, name: Name) {
  claim if has_like_rider(before, after, name) { is_undisturbed(before, after, name) }

  if before.place_of(name) is some(was) {
    rider_is_found(before, was.pole, was.index)
    prove every index in 0..after.poles[was.pole].riders.size {
      if after.poles[was.pole].riders[index].bird.name == name {
        after.place_of(name) == Place { pole: was.pole, index }
          and identical(after.bird(name), after.poles[was.pole].riders[index].bird)
      }
    } by {
      rider_is_found(after, was.pole, index)
    }
  }
}

pub proof fn others_are_undisturbed(before: Toy, after: Toy, moved: Name) {
  require are_others_left_alone(before, after, moved)

  claim every name: Name { name == moved or is_undisturbed(before, after, name) }

  prove every name: Name { name == moved or is_undisturbed(before, after, name) } by {
    like_rider_is_the_bird(before, after, name)
    if name != moved and before.place_of(name) is some(was) {
      rider = before.poles[was.pole].riders[was.index]
      prove any other in before.poles[was.pole].riders.filter(each => each.bird.name != moved) {
        identical(other, rider)
      }

      prove any other in after.poles[was.pole].riders { identical(other, rider) }
    }
  }
}

// It's for whatever leaves each bird at its place in its pole's order.
proof fn those_in_order_are_undisturbed(before: Toy, after: Toy) {
  claim every name: Name {
    if before.place_of(name) is some(was)
        and is_in_order(before.poles[was.pole], after.poles[was.pole], was.index) {
      is_undisturbed(before, after, name)
    }
  }

  prove every name: Name {
    if before.place_of(name) is some(was)
        and is_in_order(before.poles[was.pole], after.poles[was.pole], was.index) {
      is_undisturbed(before, after, name)
    }
  } by {
    like_rider_is_the_bird(before, after, name)
  }
}

spec fn is_in_order(before: Pole, after: Pole, index: Size) -> Bool {
  after.finish == before.finish
    and index < after.riders.size
    and after.riders[index].bird.name == before.riders[index].bird.name
    and after.riders[index].bird.body.tuning == before.riders[index].bird.body.tuning
}

proof fn places_are_kept(before: Toy, after: Toy) {
  require are_all_in_place(before, after)

  claim every name: Name { after.place_of(name) == before.place_of(name) }

  prove every name: Name { after.place_of(name) == before.place_of(name) } by {
    if before.place_of(name) is some(was) { rider_is_found(after, was.pole, was.index) }
    if after.place_of(name) is some(now) { rider_is_found(before, now.pole, now.index) }
  }
}
