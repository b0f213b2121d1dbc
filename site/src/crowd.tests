fn are_near(forces: [F64], expected: [F64]) -> Bool {
  forces.size == expected.size
    and forces.all(force => force.is_finite())
    and forces.map(force => force.round_to(4)) == expected
}

// The downward push on each slider.
fn pushes(sliders: [Slider], closing: [F64]) -> List<F64> {
  found = settle(sliders, closing)
  List.filled_by(sliders.size, i => found[i] - found[i + 1])
}

const loose = Slider { load: 1.0, grip: 0.0, give: 0.1 }

test "collars that are apart don't feel each other" {
  expect are_near(pushes([loose, loose], [9.0, 9.0, 9.0]), [0.0, 0.0])
}

test "the stand bears a pile of loose collars" {
  expect are_near(pushes([loose, loose], [9.0, 0.0, 0.0]), [-1.0, -1.0])
}

test "a collar with grip to spare bears the one above it" {
  strong = Slider { ..loose, grip: 5.0 }
  expect are_near(pushes([loose, strong], [9.0, 0.0, 9.0]), [-1.0, 1.0])
}

test "a collar without enough grip is pushed along, and the two share one speed" {
  weak = Slider { ..loose, grip: 1.5 }
  expect are_near(pushes([loose, weak], [9.0, 0.0, 9.0]), [-0.75, 0.75])
}

test "a collar that's falling away doesn't drag the one above it" {
  expect are_near(pushes([Slider { ..loose, grip: 5.0 }, loose], [9.0, 0.0, 9.0]), [0.0, 0.0])
}

test "a press that would hold a collar up across an open gap is dropped, as is one that pulls" {
  expect checked([loose], [9.0, 9.0], [0.0, 1.0]) == [0.0, 0.0]
  expect checked([loose], [0.0, 9.0], [-1.0, 0.0]) == [0.0, 0.0]
  expect checked([loose], [9.0, 0.0], [0.0, F64.nan()]) == [0.0, 0.0]
  expect checked([loose], [9.0, 0.0], [0.0, 1.0]) == [0.0, 1.0]
}

test "a pile whose support is dropped doesn't go on holding itself up" {
  expect checked([loose, loose], [9.0, 0.0, 9.0], [0.0, 1.0, 2.0]) == [0.0, 0.0, 0.0]
}
