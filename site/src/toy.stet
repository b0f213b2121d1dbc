// The whole toy: its poles, its box of birds, the hand that moves them and its clock.
import ./bird { Bird, Name, is_kept }
import ./body { Body, ticks_a_second }
import ./collar { Finish }
import ./pole { Pole, Rider, Spot }
import ./tuning { Tuning }

part proofs/toy

pub const pole_count = 4

// The clock stops once nothing has stirred for this long, which is more than half of any swing.
const settling_ticks = ticks_a_second / 5

// A pole, and a depth below whichever of its ends is uppermost.
data Perch { pole: Size, depth: Int }

// A bird in the hand, and where it was taken from. That's none if it came from the box.
data Held { bird: Bird, from: Perch? }

pub type Toy {
  pub readonly poles: List<Pole>,
  box: List<Bird>,
  hand: Held? = none,
  pub readonly tick: Int = 0,
  quiet_ticks: Int = settling_ticks,
}
  // Every bird is in just one place: on a pole, in the box or in the hand.
  claim every name: Name { places(@poles, @box, @hand, name) == 1 }
  claim @poles.size == pole_count
  claim if @hand?.from is some(perch) { perch.pole < pole_count }

// Which pole a bird is on, and how many birds are above it.
pub data Place { pole: Size, index: Size }

// A bird's place, with the pole and the rider that are there. Those two are borrowed from the toy.
pub data Riding { place: Place, on: read Pole, rider: read Rider }

pub type Whereabouts = on_pole(Size) | in_box | in_hand

pub fn Toy.new() -> Toy {
  Toy { poles: List.filled(pole_count, Pole()), box: Name.all.map(name => Bird(name)) }
}

// It's none for a bird that's in the box or the hand.
pub fn Toy.place_of(self, name: Name) -> Place? {
  claim if result is some(place) {
    place.pole < @poles.size
      and place.index < @poles[place.pole].riders.size
      and @poles[place.pole].riders[place.index].bird.name == name
  }

  claim if result is none {
    every each in @poles { each.count_of(name) == 0 }
  }

  for at, each in @poles {
    if each.riders.find_where(rider => rider.bird.name == name) is some(index) {
      return Place { pole: at, index }
    }
  }

  none
}

// It's none for a bird that's on no pole. It's inline since every tick asks it of every runner.
pub inline fn Toy.riding(self, name: Name) -> Riding? {
  place = try @place_of(name)
  Riding { place, on: @poles[place.pole], rider: @poles[place.pole].riders[place.index] }
}

pub fn Toy.held(self) -> Name? { @hand?.bird.name }

pub fn Toy.has_riders(self) -> Bool { @poles.any(each => not each.riders.is_empty()) }

pub fn Toy.whereabouts(self, name: Name) -> Whereabouts {
  if @held() == name { return :in_hand }
  place = @place_of(name) else return :in_box
  :on_pole(place.pole)
}

fn Toy.box_index(self, name: Name) -> Size {
  @box.find_where(each => each.name == name) else panic("a bird has gone missing")
}

pub fn Toy.bird(self, name: Name) -> read Bird {
  claim never panics
  claim result.name == name

  if @hand is some(held) and held.bird.name == name { return held.bird }
  proof is_somewhere(self, name)
  place = @place_of(name) else return @box[@box_index(name)]
  @poles[place.pole].riders[place.index].bird
}

pub fn Toy.is_still(self) -> Bool {
  // That's a fifth of a second.
  claim result == (@quiet_ticks >= 400)

  @quiet_ticks >= settling_ticks
}

pub fn Toy.step(edit self) {
  // Every mark's time and every rate rests on this. Nothing else moves the clock.
  claim @tick == old @tick + 1

  // Time does nothing to a bird in the hand or the box, so it gains no mark.
  claim identical(@hand, old @hand) and identical(@box, old @box)

  // Each pole goes on by itself, so a bird that's on none has no effect on any other.
  claim @poles.size == old @poles.size
  claim every i, now in @poles { identical(now, stepped((old @poles)[i], @tick)) }
  claim every each: Name { is_undisturbed(old self, self, each) }

  // The page stops stepping a toy that's still, so a tick counts toward that only if no collar
  // moves.
  claim @quiet_ticks == 0 or @quiet_ticks == old @quiet_ticks + 1
  claim if @quiet_ticks > 0 {
    every each in @poles {
      every rider in each.riders { rider.bird.body.motion.speed.abs() < 0.0001 }
    }
  }

  @tick += 1
  for edit each in @poles { each.step(@tick) }
  is_quiet = @poles.all(each => each.riders.all(rider => rider.bird.body.is_quiet()))
  @quiet_ticks = if is_quiet { @quiet_ticks + 1 } else { 0 }
  proof those_in_order_are_undisturbed(old self, self)
}

fn Toy.wake(edit self) { @quiet_ticks = 0 }

// Where a bird would end up if it were hung at a depth, or none if the pole has no room for it.
pub fn Toy.landing(self, name: Name, on: Size, depth: Int) -> Spot? {
  spec others = @poles[on].riders.filter(rider => rider.bird.name != name)
  claim (result is not none) == pole.has_room(others)
  claim if result is some(spot) { pole.is_nearest_free(others, spot.depth, depth) }

  var rest = copy @poles[on]
  if @place_of(name) is some(place) and place.pole == on { _ = rest.take_off(place.index) }
  proof only_one_is_left_out(self, name, on)
  rest.spot_near(depth)
}

// Hangs a bird as near as it'll go to a depth. If the pole has no room, the bird stays where it is
// and the result is false.
pub fn Toy.hang(edit self, name: Name, on: Size, depth: Int) -> Bool {
  claim is_clock_ready(old self, self) and is_hand_left_alone(old self, self, name)
  claim are_all_kept(old self, self) and are_others_left_alone(old self, self, name)
  spec others = (old @poles)[on].riders.filter(rider => rider.bird.name != name)
  claim result == pole.has_room(others)
  claim if result { @is_hung_near(name, on, others, depth) } else { identical(self, old self) }
  claim if result and old @held() == name { @held() is none }

  spot = @landing(name, on, depth) else return false
  @put_away(name)
  spec boxed = self
  lifted = @box.remove(@box_index(name))
  @poles[on].hang(lifted, spot)
  @wake()
  proof each_is_found(boxed)
  proof rider_is_found(self, on, spot.index)
  true
}

// Every move goes by way of the box, so this is the only way that a bird leaves a pole or the hand.
pub fn Toy.put_away(edit self, name: Name) {
  claim is_clock_ready(old self, self) and is_hand_left_alone(old self, self, name)
  claim are_all_kept(old self, self) and are_others_left_alone(old self, self, name)
  claim @whereabouts(name) == :in_box
  claim if old @held() == name { @held() is none and identical(@poles, old @poles) }

  if @held() == name and @hand.take() is some(held) {
    @box.push(held.bird)
    proof boxed_is_found(self, @box.size - 1)
  } else if @place_of(name) is some(place) {
    var lifted = @poles[place.pole].take_off(place.index)
    lifted.steady()
    @box.push(lifted)

    // Another bird may have been resting on this one.
    @wake()
    proof boxed_is_found(self, @box.size - 1)
  }

  proof each_is_found(old self)
  proof all_are_kept(old self, self)
}

// Takes a bird into the hand, which has to be empty.
pub fn Toy.pick_up(edit self, name: Name) {
  require @held() is none

  claim is_clock_ready(old self, self)
  claim @held() == name and are_all_kept(old self, self)
  claim are_others_left_alone(old self, self, name)

  // The hand remembers where the bird was.
  claim @hand?.from == (old self).place_of(name).map(place => Perch {
    pole: place.pole,
    depth: (old @poles)[place.pole].riders[place.index].depth,
  })

  // The other birds are left just as they'd be if this one were put in the box.
  claim identical(@poles, after_boxing(old self, name).poles)

  from = @riding(name).map(found => Perch { pole: found.place.pole, depth: found.rider.depth })
  @put_away(name)
  @hand = Held { bird: @box.remove(@box_index(name)), from }
}

// Returns any bird in the hand to where it came from, or as near as it'll go. If its pole has no
// room, it goes in the box, and the result is that pole.
pub fn Toy.put_back(edit self) -> Size? {
  claim is_clock_ready(old self, self) and @held() is none
  claim are_all_kept(old self, self)
  claim every each: Name { is_undisturbed(old self, self, each) }
  claim if old @hand is some(held) {
    is_put_back(held, old self, self, result)
      and are_others_left_alone(old self, self, held.bird.name)
  } else {
    result is none and identical(self, old self)
  }

  name = try @held()
  from = @hand?.from
  proof held_is_on_no_pole(self)
  if from is some(perch) and @hang(name, perch.pole, perch.depth) {
    proof others_are_undisturbed(old self, self, name)
    return none
  }

  @put_away(name)
  from?.pole
}

pub fn Toy.flick(edit self, name: Name) {
  claim is_clock_ready(old self, self) and identical(@hand, old @hand)
  claim are_all_kept(old self, self) and are_all_in_place(old self, self)
  claim if @held() == name { identical(self, old self) }
  claim if @place_of(name) is not none { not @bird(name).body.is_quiet() }
  claim if (old self).place_of(name) is some(at) {
    pole.is_flicked_truly((old @poles)[at.pole].riders[at.index], @bird(name))
  }

  claim every each: Name { is_undisturbed(old self, self, each) }

  place = @place_of(name) else return
  @poles[place.pole].flick(place.index)
  @wake()
  proof each_is_found(old self)
  proof rider_is_found(self, place.pole, place.index)
  proof those_in_order_are_undisturbed(old self, self)
}

pub fn Toy.retune(edit self, name: Name, tuning: Tuning) {
  claim is_clock_ready(old self, self) and is_hand_left_alone(old self, self, name)
  claim identical(@bird(name).tape, (old self).bird(name).tape)
    and @bird(name).body.tuning == tuning
  claim are_all_in_place(old self, self)
  claim every other: Name {
    other == name or identical(@bird(other), (old self).bird(other))
  }

  claim every each: Name {
    is_undisturbed(old self, self, each)
      or (each == name and tuning != (old self).bird(name).body.tuning)
  }

  // A held bird stays in the hand with the same place to go back to, and no pole feels the change.
  claim @held() == old @held() and @hand?.from == (old @hand)?.from
  claim if @held() == name { identical(@poles, old @poles) }

  if @place_of(name) is some(place) {
    @poles[place.pole].retune(place.index, tuning)
    @wake()
  } else if edit @hand is some(held) and held.bird.name == name {
    held.bird.retune(tuning)
    held.bird.steady()
  } else {
    edit boxed = @box[@box_index(name)]
    boxed.retune(tuning)
    boxed.steady()
  }

  proof each_is_found(old self)
  proof each_is_found(self)
  proof those_in_order_are_undisturbed(old self, self)
}

pub fn Toy.refinish(edit self, which: Size, finish: Finish) {
  claim is_clock_ready(old self, self) and identical(@hand, old @hand)
  claim are_all_kept(old self, self) and are_all_in_place(old self, self)
  claim @poles[which].finish == finish
  claim every each: Name { @place_of(each) == (old self).place_of(each) }
  claim every i, now in @poles { i == which or now.finish == (old @poles)[i].finish }

  @poles[which].finish = finish
  @wake()
  proof places_are_kept(old self, self)
}

pub fn Toy.turn_over(edit self, which: Size) {
  claim is_clock_ready(old self, self) and identical(@hand, old @hand)
  claim are_all_kept(old self, self)
  claim pole.is_end_for_end((old @poles)[which], @poles[which])
  claim every name: Name {
    if @place_of(name)?.pole == which { @bird(name).body.is_just_flicked_from_rest() }
  }

  claim every i, now in @poles { i == which or identical(now, (old @poles)[i]) }
  claim every each: Name { is_undisturbed(old self, self, each) }

  @poles[which].turn_over()
  @wake()
  proof each_is_found(old self)
  prove every name: Name { is_undisturbed(old self, self, name) } by {
    like_rider_is_the_bird(old self, self, name)
  }
}

// Takes every bird that's on a pole to the top of that pole.
pub fn Toy.line_up(edit self) {
  claim is_clock_ready(old self, self) and are_all_kept(old self, self)
  claim identical(@hand, old @hand) and identical(@box, old @box)
  claim every i, now in @poles { pole.is_lined_up((old @poles)[i], now) }
  claim if (old @poles).all(each => each.riders.is_empty()) { identical(self, old self) }

  if not @has_riders() { return }
  for edit each in @poles { each.line_up() }
  @wake()
  proof each_is_found(old self)
  proof all_are_kept(old self, self)
}
