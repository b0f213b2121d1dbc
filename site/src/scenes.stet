// Ready-made arrangements of the toy, each with something to watch for.
import ./bird { Name }
import ./collar { Finish }
import ./pole { millimeter }
import ./timed { Timed }
import ./toy { Toy }
import ./tuning { Tuning }

// The star is the bird to put under the magnifier.
pub table Scene | title: Str       | star: Name {
  chase         | "Catching up"    | :dash
  race          | "A race"         | :ziggy
  sleepers      | "Sleepers"       | :hush
  queue         | "Traffic jam"    | :ruby
  finishes      | "Wood, wax, oil" | :pip
}

pub table story(scene: Scene) -> Str {
  :chase    => "Dash is quick and Bruno is slow, but there's no passing. Watch Bruno get hurried along."
  :race     => "Pip pecks fastest, but the winner has a longer stride. On the tape, Ziggy limps: hard, soft, hard, soft."
  :sleepers => "On bare wood, a sleeping bird stops the one that lands on it. On wax, a well-timed knock wakes it up."
  :queue    => "Hush creeps down in silence, and the queue loses its beat. Turn the pole over to free them."
  :finishes => "These three are tuned alike. Wax lengthens each slip, and oil can't even hold a bird at rest."
}

// A bird in a scene: its pole, counted from 0, and how many millimeters down it starts.
data Part { name: Name, on: Size, depth: Int = 0, is_flicked: Bool = true, tuning: Tuning? = none }

fn Scene.parts(self) -> List<Part> {
  match self {
    :chase => [
      Part { name: :ruby, on: 0, is_flicked: false },
      Part { name: :dash, on: 1 },
      Part { name: :bruno, on: 1, depth: 160 },
      Part { name: :pip, on: 2 },
      Part { name: :tock, on: 2, depth: 140 },
      Part { name: :olive, on: 3 },
    ]
    :race => [
      Part { name: :pip, on: 0 },
      Part { name: :bruno, on: 1 },
      Part { name: :dash, on: 2 },
      Part { name: :ziggy, on: 3 },
    ]
    :sleepers => [
      Part { name: :ruby, on: 0 },
      Part { name: :tock, on: 0, depth: 160, is_flicked: false },
      Part { name: :ziggy, on: 1 },
      Part { name: :bruno, on: 1, depth: 240, is_flicked: false },
      Part { name: :olive, on: 2 },
      Part { name: :hush, on: 2, depth: 175, is_flicked: false },
      Part { name: :dash, on: 3 },
      Part { name: :pip, on: 3, depth: 200, is_flicked: false },
    ]
    :queue => [
      Part { name: :dash, on: 1 },
      Part { name: :pip, on: 1, depth: 95 },
      Part { name: :ruby, on: 1, depth: 190 },
      Part { name: :hush, on: 1, depth: 300 },
    ]
    :finishes => [
      Part { name: :ruby, on: 0 },
      Part { name: :pip, on: 1, tuning: Name.ruby.as_made },
      Part { name: :olive, on: 2, tuning: Name.ruby.as_made, is_flicked: false },
    ]
  }
}

table finish_in(scene: Scene, which: Size) -> Finish {
  :sleepers | 2 or 3 => :waxed
  :finishes | 1      => :waxed
  :finishes | 2      => :oiled
  _         | _      => :bare
}

pub fn Scene.set_up(self) -> Timed {
  var made = Toy()
  for which in 0..made.poles.size { made.refinish(which, finish_in(self, which)) }
  for part in @parts() {
    if part.tuning is some(changed) { made.retune(part.name, changed) }
    is_hung = made.hang(part.name, part.on, part.depth * millimeter)
    if not is_hung { panic("a scene is too crowded") }
  }

  // Nobody is flicked until all are hung, or a bird could seem to set off alone and join a race.
  var ready = Timed(made)
  for part in @parts() {
    if part.is_flicked { ready.flick(part.name) }
  }

  ready
}
