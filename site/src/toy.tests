import ./helpers/ticking { step_ticks }
import ./pole { millimeter }

test "a bird moves from the box to a pole, to another, and back to the box" {
  var toy = Toy()
  expect toy.place_of(:pip) is none
  expect toy.hang(:pip, 1, 0) and toy.place_of(:pip) == Place { pole: 1, index: 0 }
  expect toy.hang(:pip, 3, 0) and toy.poles[1].riders.is_empty()
  toy.put_away(:pip)
  expect toy.place_of(:pip) is none
}

test "a full pole refuses a bird, but its own can be moved" {
  var toy = Toy()
  for name in Name.all[..6] { expect toy.hang(name, 0, 0) }
  expect toy.hang(:ziggy, 2, 0)
  before = toy
  expect not toy.hang(:ziggy, 0, 0) and toy == before
  expect toy.hang(:pip, 0, 0) and toy.place_of(:pip) == Place { pole: 0, index: 1 }
}

test "the toy is still only when its birds have come to rest" {
  var toy = Toy()
  expect toy.is_still()
  _ = toy.hang(:ruby, 0, 400 * millimeter)
  toy.flick(:ruby)
  while not toy.is_still() and toy.tick < 20 * ticks_a_second { toy.step() }
  expect toy.is_still() and toy.poles[0].room_above(1) < millimeter
}

test "oiling a pole sets a still toy going" {
  var toy = Toy()
  _ = toy.hang(:ruby, 0, 0)
  step_ticks(edit toy, ticks_a_second)
  expect toy.is_still()
  toy.refinish(0, :oiled)
  step_ticks(edit toy, ticks_a_second / 4)
  expect not toy.is_still() and toy.poles[0].riders[0].depth > millimeter
}

test "a full pile on an oiled pole comes to rest" {
  var toy = Toy()
  toy.refinish(0, :oiled)
  for name in Name.all[..6] { _ = toy.hang(name, 0, 0) }
  while not toy.is_still() and toy.tick < 20 * ticks_a_second { toy.step() }
  expect toy.is_still()
}

fn depths(toy: Toy, which: Size) -> List<Int> {
  toy.poles[which].riders.map(rider => rider.depth / millimeter)
}

test "a bird in the hand keeps its marks, can be tuned, and goes back at rest" {
  var toy = Toy()
  _ = toy.hang(:olive, 3, 0)
  toy.flick(:olive)
  step_ticks(edit toy, ticks_a_second)
  (marked, taken_at) = (toy.bird(:olive).tape, toy.poles[3].riders[0].depth)
  toy.pick_up(:olive)
  expect toy.whereabouts(:olive) == :in_hand and toy.poles[3].riders.is_empty()

  tuning = Tuning { spring: 90, weight: 2, gap: 5 }
  toy.retune(:olive, tuning)
  toy.flick(:olive)
  step_ticks(edit toy, ticks_a_second)
  expect toy.put_back() is none and toy.poles[3].riders[0].depth == taken_at
  expect marked.total > 0 and toy.bird(:olive).tape == marked
  expect toy.bird(:olive).body == body.Body(tuning) and toy.held() is none
}

test "a bird goes back to the height that it was taken from, though its pole has been turned" {
  var toy = Toy()
  _ = toy.hang(:ruby, 0, 100 * millimeter)
  toy.pick_up(:ruby)
  toy.turn_over(0)
  expect toy.put_back() is none and depths(toy, 0) == [100]
}

test "a bird whose place has been taken goes back on the nearer side" {
  (intruder, expected) = each((150, [150, 238]), (170, [82, 170]))
  var toy = Toy()
  _ = toy.hang(:bruno, 1, 160 * millimeter)
  toy.pick_up(:bruno)
  _ = toy.hang(:dash, 1, intruder * millimeter)
  expect toy.put_back() is none and depths(toy, 1) == expected
}

test "a bird goes back in the box if it came from there, or if its pole has no room" {
  var toy = Toy()
  toy.pick_up(:ziggy)
  expect toy.put_back() is none and toy.whereabouts(:ziggy) == :in_box

  _ = toy.hang(:ziggy, 2, 0)
  toy.pick_up(:ziggy)
  for name in Name.all[..6] { _ = toy.hang(name, 2, 0) }
  expect toy.put_back() == 2 and toy.whereabouts(:ziggy) == :in_box
  expect toy.put_back() is none
}

test "lined-up birds hang fender to fender from the top, whichever way up their pole is" {
  var toy = Toy()
  for i, name in [Name.ruby, Name.pip, Name.dash] {
    _ = toy.hang(name, 1, (30 + 200 * i) * millimeter)
  }

  is_turned = each(false, true)
  if is_turned { toy.turn_over(1) }
  toy.line_up()
  expect depths(toy, 1) == [0, 88, 176] and toy.poles[1].is_turned == is_turned
  expect toy.place_of(:ruby)?.index == if is_turned { 2 } else { 0 }
}

test "on bare wood and wax, lined-up birds don't stir, however they're tuned" (
  tunings: [Tuning; 6],
  count: u8,
  is_waxed: Bool,
) {
  var toy = Toy()
  if is_waxed { toy.refinish(0, :waxed) }
  for i, name in Name.all[..1 + count % 6] {
    toy.retune(name, tunings[i])
    _ = toy.hang(name, 0, pole.travel)
  }

  for name in Name.all { toy.flick(name) }
  step_ticks(edit toy, 200)
  toy.line_up()
  lined_up = toy.poles[0].riders.map(rider => (rider.depth, rider.bird.tape))
  step_ticks(edit toy, ticks_a_second)
  expect toy.poles[0].riders.map(rider => (rider.depth, rider.bird.tape)) == lined_up
  expect toy.is_still() and lined_up.size == 1 + count % 6
}

test "on oil, a lined-up bird slides, though the toy had come to rest" {
  var toy = Toy()
  toy.refinish(0, :oiled)
  _ = toy.hang(:ruby, 0, pole.travel)
  while not toy.is_still() { toy.step() }
  toy.line_up()
  expect depths(toy, 0) == [0]
  while not toy.is_still() { toy.step() }
  expect toy.poles[0].has_run_down()
}

// Two poles are enough, and they bring the birds together more often.
type Which = Int where 0 <= it <= 1

type Move =
  | hang(Name, Which, u8)
  | put_away(Name)
  | pick_up(Name)
  | put_back
  | flick(Name)
  | retune(Name, Tuning)
  | refinish(Which, Finish)
  | turn_over(Which)
  | line_up
  | wait(u8)

fn make(edit toy: Toy, move: Move) {
  match move {
    :hang(name, on, depth) => _ = toy.hang(name, on, 2 * Int(depth) * millimeter)
    :put_away(name) => toy.put_away(name)
    :pick_up(name) => if toy.held() is none { toy.pick_up(name) }
    :put_back => _ = toy.put_back()
    :flick(name) => toy.flick(name)
    :retune(name, tuning) => toy.retune(name, tuning)
    :refinish(which, finish) => toy.refinish(which, finish)
    :turn_over(which) => toy.turn_over(which)
    :line_up => toy.line_up()
    :wait(_) => {}
  }
}

test "whatever is done, no bird is lost or doubled, and each tape counts the contacts" (
  moves: List<Move>,
) {
  var toy = Toy(), contacts = List.filled(Name.all.size, 0)
  var ticks_away = List.filled(Name.all.size, 1000)
  for name in Name.all[..5] { _ = toy.hang(name, Int(name) % 2, 0) }
  for move in moves {
    make(edit toy, move)
    for _ in 0..(if move is :wait(ticks) { 3 * Int(ticks) } else { 40 }) {
      toy.step()
      for i, name in Name.all {
        is_touching = toy.bird(name).body.lean <= -0.178
        if is_touching and ticks_away[i] >= 20 { contacts[i] += 1 }
        ticks_away[i] = if is_touching { 0 } else { ticks_away[i] + 1 }
      }
    }

    riding = toy.poles.flat_map(each => each.riders.map(rider => rider.bird.name))
    var found = riding + toy.box.map(each => each.name)
    if toy.held() is some(name) { found.push(name) }
    expect found.sorted_by(name => Int(name)) == Name.all
    expect Name.all.map(name => toy.bird(name).tape.total) == contacts
  }
}

test "whatever is done while a bird is held, the poles go on as they do with that bird in the box" (
  name: Name,
  moves: List<Move>,
) {
  var holding = Toy()
  for each_name in Name.all[..5] {
    _ = holding.hang(each_name, Int(each_name) % 2, 0)
    holding.flick(each_name)
  }

  step_ticks(edit holding, 500)
  var boxing = copy holding
  marked = holding.bird(name).tape
  holding.pick_up(name)
  boxing.put_away(name)
  for move in moves {
    if move is :pick_up(_) | :put_back { continue }
    make(edit holding, move)
    make(edit boxing, move)
    if holding.held() is none { break }
    ticks = if move is :wait(waited) { 3 * Int(waited) } else { 40 }
    step_ticks(edit holding, ticks)
    step_ticks(edit boxing, ticks)
    expect holding.poles == boxing.poles and holding.bird(name).tape == marked
  }
}

test "whatever has been done, lining up leaves the toy just as hanging each bird by hand does" (
  moves: List<Move>,
) {
  var toy = Toy()
  for name in Name.all[..each(0, 8)] {
    _ = toy.hang(name, Int(name) % 4, 150 * millimeter)
    toy.flick(name)
  }

  for move in moves {
    make(edit toy, move)
    step_ticks(edit toy, 40)
  }

  var by_hand = copy toy
  for which, on in toy.poles {
    for rider in on.riders { expect by_hand.hang(rider.bird.name, which, 0) }
  }

  toy.line_up()
  expect toy == by_hand
}
