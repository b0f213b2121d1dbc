// What each collar has been doing over the last few swings.
import ./bird { Name }
import ./pole { Pole, millimeter }
import ./toy { Riding, Toy }

pub table Hold | label: Str | meaning: Str {
  jammed       | "Jammed"   | "tilted, grip to spare"
  scraping     | "Scraping" | "tilted, short of grip"
  loose        | "Loose"    | "too straight to grip"
  resting      | "Resting"  | "on a bird or the stand"
}

// Whatever a collar rests on takes just the load that its friction can't. That leaves its load
// equal to its grip but for rounding, so it counts as jammed only with this many newtons to spare.
const least_spare_grip = 1e-6

// What the collar at `index` is doing, in the word that the page shows for it.
pub fn hold_of(on: Pole, index: Size) -> Hold {
  spec seen = on.riders[index].bird.body.collar(on.finish)
  claim (result == :jammed)
    == (seen.lean.abs() > seen.play and seen.grip() - seen.load.abs() > 1e-6)

  held = on.riders[index].bird.body
  now = held.collar(on.finish)
  if now.is_wedged() and now.grip() - now.load.abs() > least_spare_grip { return :jammed }
  if on.room_above(index + 1) < millimeter / 100 and held.motion.speed.abs() < 0.001 {
    return :resting
  }

  if now.is_wedged() { :scraping } else { :loose }
}

const ticks_a_sample = 5

// This many samples cover half a second.
pub const samples_kept = 200

// `has_pecked` is whether the beak has met the pole since the sample before.
pub data Sample { lean: F64, hold: Hold, has_pecked: Bool }

pub type Scope { traces: List<List<Sample>> }

pub fn Scope.new() -> Scope { Scope { traces: List.filled(Name.all.size, List<Sample>()) } }

// The samples of one bird, with the oldest first.
pub fn Scope.trace(self, name: Name) -> [Sample] { @traces[Int(name)] }

// This is called after each tick, and samples every bird at each fifth one.
pub fn Scope.take_samples(edit self, toy: Toy) {
  if toy.tick % ticks_a_sample != 0 { return }
  for name in Name.all {
    edit trace = @traces[Int(name)]
    if sample_of(toy, name) is some(sample) {
      if trace.size == samples_kept { _ = trace.remove(0) }
      trace.push(sample)
    } else {
      trace.clear()
    }
  }
}

fn sample_of(toy: Toy, name: Name) -> Sample? {
  Riding { place, on, rider } = try toy.riding(name)
  seen = rider.bird
  Sample {
    lean: seen.body.lean,
    hold: hold_of(on, place.index),
    has_pecked: seen.tape.marks.last() is some(mark) and toy.tick - mark.tick < ticks_a_sample,
  }
}

// Samples in a row that have the same hold, from one position up to another.
pub data Stretch { hold: Hold, from: Size, to: Size }

pub fn stretches(trace: [Sample]) -> List<Stretch> {
  var found = List<Stretch>()
  for at, sample in trace {
    if found.last()?.hold == sample.hold {
      found[found.size - 1].to = at + 1
    } else {
      found.push(Stretch { hold: sample.hold, from: at, to: at + 1 })
    }
  }

  found
}
