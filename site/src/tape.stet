// One bird's lane of the paper tape, and the rhythm that can be read from it.
import ./body { ticks_a_second }

// The tape keeps the minute before its latest mark.
pub const kept_ticks = 60 * ticks_a_second

// A beak that's jolted in mid-peck can rattle on the wood. So a contact is over only when the beak
// has been off the pole for this long, which is 10 ms.
const parting_ticks = ticks_a_second / 100

// A silence of this length ends a run of pecks, and a rhythm is read from this many of them.
const longest_rest = ticks_a_second / 2
const marks_in_rhythm = 9

// One contact between beak and pole: when it began, how fast the bird was swinging in degrees a
// second, and how many nanometers it had fallen in all.
pub data Mark { tick: Int, strength: Int, fallen: Int }

pub type Tape {
  pub readonly marks: List<Mark> = [],
  pub readonly total: Int = 0,

  // The latest tick at which the beak was on the pole.
  pub readonly last_touch: Int? = none,
}
  // No peck is marked twice: the marks are in order, and any two are over 10 ms apart.
  claim every later in 0..@marks.size {
    every earlier in 0..later { @marks[later].tick - @marks[earlier].tick > 20 }
  }
  claim every mark in @marks { @last_touch is some(touch) and mark.tick <= touch }

pub fn Tape.new() -> Tape { Tape {} }

// Whether a beak that touched the pole at this tick would only be going on with its last contact.
pub fn Tape.is_in_contact(self, tick: Int) -> Bool {
  @last_touch is some(touch) and tick - touch <= parting_ticks
}

// Marks the start of a contact.
pub fn Tape.punch(edit self, mark: Mark) {
  require not @is_in_contact(mark.tick)

  claim @total == old @total + 1 and @last_touch == mark.tick
  claim @marks == (old @marks).filter(kept => kept.tick >= mark.tick - kept_ticks) + [mark]

  @marks.retain(kept => kept.tick >= mark.tick - kept_ticks)
  @marks.push(mark)
  @total += 1
  @last_touch = mark.tick
}

// Notes that a contact is still going on at this tick.
pub fn Tape.prolong(edit self, tick: Int) { @last_touch = max(@last_touch else tick, tick) }

// The marks that came after one tick, and no later than another.
pub fn Tape.between(self, after: Int, until: Int) -> List<Mark> {
  @marks.filter(mark => after < mark.tick <= until)
}

// How many marks there had been by a tick in the last minute.
pub fn Tape.total_at(self, tick: Int) -> Int { @total - @marks.count(mark => mark.tick > tick) }

pub data Rhythm { pecks_a_second: F64, millimeters_a_peck: F64 }

// The rhythm of the latest few pecks, as it was at a tick. It's none if the bird wasn't pecking.
pub fn Tape.rhythm_at(self, tick: Int) -> Rhythm? {
  last = try @marks.find_last_where(mark => mark.tick <= tick)
  if tick - @marks[last].tick > longest_rest { return none }

  var first = last
  while first > 0 and last - first + 1 < marks_in_rhythm {
    if @marks[first].tick - @marks[first - 1].tick > longest_rest { break }
    first -= 1
  }

  if first == last { return none }
  beats = F64(last - first)
  Rhythm {
    pecks_a_second: beats * F64(ticks_a_second) / F64(@marks[last].tick - @marks[first].tick),
    millimeters_a_peck: F64(@marks[last].fallen - @marks[first].fallen) / 1e6 / beats,
  }
}
