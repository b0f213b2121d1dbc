import ./body { Motion, ticks_a_second }

// Steps a bird on an endless pole of bare wood, and returns its lean after each tick.
fn step_ticks(edit bird: Bird, ticks: Int) -> List<F64> {
  var leans = List<F64>()
  for tick in 1..=ticks {
    bird.advance(tick, 0)
    bird.accelerate(:bare, 0.0)
    leans.push(bird.body.lean)
  }

  leans
}

test "the marks are at just the ticks when the beak reached the pole" (tuning: Tuning) {
  var bird = Bird(:ruby)
  bird.retune(tuning)
  bird.flick()
  leans = step_ticks(edit bird, ticks_a_second)

  var arrivals = List<Int>()
  for i in 1..leans.size {
    if leans[i] <= -0.178 and leans[i - 1] > -0.178 { arrivals.push(i + 1) }
  }

  expect bird.tape.marks.map(mark => mark.tick) == arrivals
  expect bird.tape.marks.all(mark => mark.strength >= 0)
}

test "a beak that stays on the pole is marked once" {
  var bird = Bird(:ruby)
  bird.body = Body { ..bird.body, lean: -0.177, motion: Motion { swing: -5.0 } }
  for tick in 1..=10 { bird.advance(tick, 0) }
  expect bird.body.is_beak_on_pole() and bird.tape.total == 1
}

// The ticks that are marked if the beak is on the pole at just these, and well clear at all others.
fn marks_for(touches: [Int]) -> List<Int> {
  var bird = Bird(:ruby)
  for tick in 1..=300 {
    bird.body = Body {
      ..bird.body,
      lean: 0.0,
      motion: Motion { swing: if touches.has(tick) { -400.0 } else { 0.0 } },
    }

    bird.advance(tick, 0)
  }

  bird.tape.marks.map(mark => mark.tick)
}

test "a touch is a new contact only if it's over 10 ms since the last touch, marked or not" {
  expect marks_for([1, 3]) == [1] and marks_for([1, 21]) == [1] and marks_for([1, 22]) == [1, 22]
  expect marks_for([100, 115, 130, 145, 166]) == [100, 166]
}

test "every bird keeps pecking as it's made, except Hush, who needs a flick for each peck" {
  for name in Name.all {
    var bird = Bird(name)
    bird.flick()
    _ = step_ticks(edit bird, 5 * ticks_a_second)
    late_pecks = bird.tape.between(4 * ticks_a_second, 5 * ticks_a_second).size
    expect if name == :hush { bird.tape.total == 1 } else { 4 <= late_pecks <= 8 }
  }
}
