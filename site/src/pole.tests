import ./bird { Name }

// A pole with birds hung as near as they'll go to these depths, in millimeters.
fn pole_with(birds: [(Name, Int)]) -> Pole {
  var pole = Pole()
  for (name, depth) in birds {
    if pole.spot_near(depth * millimeter) is some(spot) { pole.hang(Bird(name), spot) }
  }

  pole
}

fn layout(pole: Pole) -> List<(Name, Int)> {
  pole.riders.map(rider => (rider.bird.name, rider.depth / millimeter))
}

test "a bird hangs where it's put, or at the nearer end if that's off the pole" {
  expect layout(pole_with([(:ruby, 200), (:pip, -50), (:dash, 900)]))
    == [(:pip, 0), (:ruby, 200), (:dash, 440)]
}

test "a bird that's put onto another goes just above or below it, whichever is nearer" {
  expect layout(pole_with([(:ruby, 200), (:pip, 190)])) == [(:pip, 112), (:ruby, 200)]
  expect layout(pole_with([(:ruby, 200), (:pip, 210)])) == [(:ruby, 200), (:pip, 288)]
  expect layout(pole_with([(:ruby, 50), (:pip, 0)])) == [(:ruby, 50), (:pip, 138)]
}

test "six birds fill a pole, and three can if they're badly spaced" {
  expect pole_with(Name.all.map(name => (name, 0))).riders.size == 6
  expect pole_with([(:ruby, 50), (:pip, 220), (:dash, 390)]).spot_near(0) is none
}

test "turning a pole over puts the last bird first, and twice puts them all back" {
  var pole = pole_with([(:ruby, 30), (:pip, 200), (:dash, 440)])
  pole.turn_over()
  expect layout(pole) == [(:dash, 0), (:pip, 240), (:ruby, 410)] and pole.is_turned
  pole.turn_over()
  expect layout(pole) == [(:ruby, 30), (:pip, 200), (:dash, 440)] and not pole.is_turned
}

test "taking a bird off leaves the others where they were" {
  var pole = pole_with([(:ruby, 30), (:pip, 200), (:dash, 440)])
  expect pole.take_off(1).name == :pip
  expect layout(pole) == [(:ruby, 30), (:dash, 440)]
}
