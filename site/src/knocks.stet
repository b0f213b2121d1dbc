// The sounds that the pecks make: one knock for each mark on the tape.
import ./body { ticks_a_second }
import ./toy { Toy, pole_count }

// The birds' notes in hertz, in the order of their names. They're from one pentatonic scale, so any
// flock is in tune.
const pitches: List<F64> = [784.0, 1319.0, 440.0, 1047.0, 659.0, 523.0, 1175.0, 880.0]

// `delay` is in the toy's seconds, and `pan` goes from -1 on the left to 1 on the right.
pub data Knock { delay: F64, pitch: F64, loudness: F64, pan: F64 }

// The knocks that came after a tick, timed from it so that a frame's pecks keep their spacing.
pub fn since(heard: Toy, tick: Int) -> List<Knock> {
  var knocks = List<Knock>()
  for which, each in heard.poles {
    for rider in each.riders {
      for mark in rider.bird.tape.between(tick, heard.tick) {
        knocks.push(Knock {
          delay: F64(mark.tick - tick) / F64(ticks_a_second),
          pitch: pitches[Int(rider.bird.name)],
          loudness: min(0.03 + F64(mark.strength) / 2500.0, 0.3),
          pan: (2.0 * F64(which) + 1.0) / F64(pole_count) - 1.0,
        })
      }
    }
  }

  knocks
}
