test "a mark's place is its time, and its height is its strength" {
  marks = [(2000, 0), (6000, 300), (10_000, 5000)].map(((tick, strength)) => Mark {
    tick,
    strength,
    fallen: 0,
  })

  expect strokes(marks, 10_000) == "M 0.0 8 v 4 M 400.0 5 v 10 M 800.0 1 v 18"
}

test "the seconds in view run from the left edge to the right, and start at zero" {
  expect seconds_in_view(0) == [0]
  expect seconds_in_view(3000) == [0, 1]
  expect seconds_in_view(11_000) == [2, 3, 4, 5]
}

test "the tape winds back to its start, or through the minute that's kept" {
  expect [0, 8000, 20_000, 500_000].map(most_winding) == [0, 0, 12_000, 112_000]
}
