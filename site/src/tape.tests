// A tape with a mark at each of these milliseconds, from a bird that falls 40 mm in a second.
fn tape_of(times: [Int]) -> Tape {
  var tape = Tape()
  for time in times {
    tape.punch(Mark { tick: 2 * time, strength: 300, fallen: 40_000 * time })
  }

  tape
}

test "a rhythm is the rate of the pecks, and the fall between them" {
  expect tape_of([100, 350, 600]).rhythm_at(1300)
    == Rhythm { pecks_a_second: 4.0, millimeters_a_peck: 10.0 }
}

test "there's no rhythm before the second peck, or after half a second of silence" {
  expect Tape().rhythm_at(0) is none
  tape = tape_of([100, 350])
  expect tape.rhythm_at(699) is none and tape.rhythm_at(700) is not none
  expect tape.rhythm_at(1700) is not none and tape.rhythm_at(1701) is none
}

test "a rhythm leaves out an earlier run, and pecks that were yet to come" {
  expect tape_of([0, 100, 1000, 1200, 1400, 1450]).rhythm_at(2800)?.pecks_a_second == 5.0
}

test "a rhythm is read from the latest nine pecks" {
  tape = tape_of([0, 400, 600, 700, 800, 900, 1000, 1100, 1200, 1400])
  expect tape.rhythm_at(2800)?.pecks_a_second == 8.0
}

test "marks over a minute old are dropped, but they still count" {
  tape = tape_of([0, 1000, 61_000])
  expect tape.marks.map(mark => mark.tick) == [2000, 122_000]
  expect tape.total == 3 and tape.total_at(122_000) == 3 and tape.total_at(121_999) == 2
}

test "a mark on the edge of two stretches of tape is in just one of them" {
  tape = tape_of([100, 200, 300])
  expect tape.between(0, 400).size == 2 and tape.between(400, 800).size == 1
}
