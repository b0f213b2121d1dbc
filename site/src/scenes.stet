// Ready-made arrangements of the toy, each with something to watch for.
import ./bird { Name }
import ./pole { millimeter }
import ./toy { Toy }

// Each has a title, the bird to put under the magnifier, and what it's there to show.
pub table Scene | title: Str    | star: Name | story: Str {
  chase         | "Catching up" | :dash      | "Dash is quick and Bruno is slow, but there's no passing. Watch Bruno get hurried along."
}

// A bird in a scene: its pole, counted from 0, and how many millimeters down it starts.
data Part { name: Name, on: Size, depth: Int = 0, is_flicked: Bool = true }

fn Scene.parts(self) -> List<Part> {
  match self {
    :chase => [
      Part { name: :ruby, on: 0, is_flicked: false },
      Part { name: :dash, on: 1 },
      Part { name: :bruno, on: 1, depth: 160 },
      Part { name: :pip, on: 2 },
      Part { name: :tock, on: 2, depth: 140 },
      Part { name: :olive, on: 3 },
    ]
  }
}

pub fn Scene.set_up(self) -> Toy {
  var made = Toy()
  for part in @parts() {
    if not made.hang(part.name, part.on, part.depth * millimeter) {
      panic("a scene is too crowded")
    }

    if part.is_flicked { made.flick(part.name) }
  }

  made
}
