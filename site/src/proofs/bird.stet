// What the claims in bird.stet are written with.
part of bird

// The rule of the tape: from one tick to the next, a bird gains one mark if its beak has come onto
// the pole after more than 10 ms away, and otherwise its marks are as they were. So a beak that
// rests there, or rattles, is marked only once. A new mark drops only those over a minute older.
pub spec fn is_marked_truly(before: Bird, after: Bird, tick: Int) -> Bool {
  if not after.body.is_beak_on_pole() { return identical(after.tape, before.tape) }
  if after.tape.last_touch != max(before.tape.last_touch else tick, tick) { return false }
  is_rattle = before.tape.last_touch is some(touch) and tick - touch <= 20
  if before.body.is_beak_on_pole() or is_rattle {
    return after.tape.marks == before.tape.marks and after.tape.total == before.tape.total
  }

  mark = after.tape.marks.last() else return false
  kept = before.tape.marks.filter(earlier => earlier.tick >= tick - 120_000)
  mark.tick == tick
    and after.tape.marks == kept + [mark]
    and after.tape.total == before.tape.total + 1
}

// Nothing else that's done to a bird brings its beak to the pole or touches its tape.
pub spec fn is_unmarked(before: Bird, after: Bird) -> Bool {
  identical(after.body.lean, before.body.lean) and identical(after.tape, before.tape)
}

// Whether it's the same bird, with the same marks and the same tuning.
pub spec fn is_kept(before: Bird, after: Bird) -> Bool {
  after.name == before.name
    and identical(after.tape, before.tape)
    and after.body.tuning == before.body.tuning
}
