// The box, with a compartment for each bird. A bird that's out on a pole leaves a faint outline.
import ./bench
import ./bird { Name }
import ./body { Body }
import ./figure { Figure }
import ./tuning { Tuning }

pub view BirdBox() {
  <section class="box" aria-label="The box of birds">
    for name in Name.all {
      <Compartment
        name={name}
        tuning={bench.toy.bird(name).body.tuning}
        on_pole={bench.toy.place_of(name)?.pole}
      />
    }
  </section>
}

view Compartment(name: Name, tuning: Tuning, on_pole: Int?) {
  <button
    class="plain compartment"
    class.out={on_pole is not none}
    aria-label="Choose {name.label}"
    aria-pressed={name == bench.chosen}
    on.click={bench.choose(name)}
  >
    <svg viewBox="-10 -42 66 82" aria-hidden="true">
      <Figure
        name={name}
        tuning={tuning}
        collar={Body { ..Body(tuning), lean: 0.0 }.collar(:bare)}
      />
    </svg>
    <strong>{name.label}</strong>
    <small>
      if on_pole is some(which) { "Pole {which + 1}" } else { "In the box" }
    </small>
  </button>
}
