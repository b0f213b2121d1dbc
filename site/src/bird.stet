// The birds in the box. Each carries its own lane of the tape, and only `advance` can mark it.
import ./body { Body }
import ./collar { Finish }
import ./tape { Mark, Tape }
import ./tuning { Tuning }

part proofs/bird

pub table Name | label: Str | as_made: Tuning {
  ruby         | "Ruby"     | Tuning { spring: 40, weight: 3, gap: 8 }
  pip          | "Pip"      | Tuning { spring: 85, weight: 1, gap: 9 }
  bruno        | "Bruno"    | Tuning { spring: 25, weight: 6, gap: 6 }
  dash         | "Dash"     | Tuning { spring: 45, weight: 0, gap: 10 }
  olive        | "Olive"    | Tuning { spring: 20, weight: 0, gap: 7 }
  tock         | "Tock"     | Tuning { spring: 70, weight: 8, gap: 7 }
  hush         | "Hush"     | Tuning { spring: 50, weight: 0, gap: 4 }
  ziggy        | "Ziggy"    | Tuning { spring: 40, weight: 6, gap: 13 }
}

pub type Bird {
  pub readonly name: Name,
  pub readonly body: Body,
  pub readonly tape: Tape,

  // How many nanometers it has come down, on all poles together.
  fallen: Int = 0,

  // How many marks it had made when it was last picked up or turned over.
  total_when_moved: Int = 0,
}

pub fn Bird.new(name: Name) -> Bird { Bird { name, body: Body(name.as_made), tape: Tape() } }

// Rocks on to the given tick, having dropped by some nanometers.
pub fn Bird.advance(edit self, tick: Int, drop: Int) {
  claim is_marked_truly(old self, self, tick)

  was_on_pole = @body.is_beak_on_pole()
  @body.rock()
  @fallen += drop
  if not @body.is_beak_on_pole() { return }
  if was_on_pole or @tape.is_in_contact(tick) {
    @tape.prolong(tick)
  } else {
    strength = (-@body.motion.swing).to_degrees().to_int_clamped()
    @tape.punch(Mark { tick, strength, fallen: @fallen })
  }
}

pub fn Bird.accelerate(edit self, finish: Finish, push: F64) {
  claim is_unmarked(old self, self) and @body.is_held_truly(finish)

  @body.accelerate(finish, push)
}

pub fn Bird.flick(edit self) {
  claim is_unmarked(old self, self)

  @body.flick()
}

pub fn Bird.retune(edit self, tuning: Tuning) {
  claim is_unmarked(old self, self)

  @body.tuning = tuning
}

// Stills the bird, as a hand does that picks it up.
pub fn Bird.steady(edit self) {
  claim not @body.is_beak_on_pole() and identical(@tape, old @tape)

  @body = Body(@body.tuning)
  @total_when_moved = @tape.total
}

// A peck that the bird has left behind: when it was, and how many nanometers it has fallen since.
pub data Dent { tick: Int, above: Int }

// The pecks that came after a tick, on this trip down a pole.
pub fn Bird.dents(self, after: Int) -> List<Dent> {
  first = max(@tape.marks.size - (@tape.total - @total_when_moved), 0)
  @tape.marks[first..]
    .filter(mark => mark.tick > after)
    .map(mark => Dent { tick: mark.tick, above: @fallen - mark.fallen })
}
