// The box, with a compartment for each bird. A bird that's out of it leaves a faint outline.
import ./bench
import ./bird { Name }
import ./body { Body }
import ./figure { Figure }
import ./hand
import ./timers { Timer }
import ./toy { Whereabouts }
import ./tuning { Tuning }

pub view BirdBox() {
  <section id="box" class="box" aria-label="The box of birds">
    for name in Name.all {
      <div class="slot">
        <Compartment
          name={name}
          tuning={bench.toy.bird(name).body.tuning}
          whereabouts={bench.toy.whereabouts(name)}
        />
        <Timer name={name}/>
      </div>
    }
  </section>
}

view Compartment(name: Name, tuning: Tuning, whereabouts: Whereabouts) {
  <button
    class="plain compartment"
    class.out={whereabouts != :in_box}
    aria-label="Choose {name.label}"
    aria-pressed={name == bench.chosen}
    on.pointerdown={hand.press(name, event)}
    on.pointermove={}
    on.click={if hand.is_true_click(event) { bench.choose(name) }}
  >
    <Portrait name={name} tuning={tuning}/>
    <strong>{name.label}</strong>
    <small>
      match whereabouts {
        :on_pole(which) => "Pole {which + 1}"
        :in_box => "In the box"
        :in_hand => "In hand"
      }
    </small>
  </button>
}

view Portrait(name: Name, tuning: Tuning) {
  <svg viewBox="-10 -42 66 82" aria-hidden="true">
    <Figure name={name} tuning={tuning} collar={Body { ..Body(tuning), lean: 0.0 }.collar(:bare)}/>
  </svg>
}

// The bird that follows the pointer, at the size that it has on the stage.
pub view Carried() {
  grab = hand.carried else return

  <div
    class="carried"
    style.left="{grab.at.x}px"
    style.top="{grab.at.y}px"
    style.width="{66.0 * hand.zoom}px"
  >
    <Portrait name={grab.name} tuning={bench.toy.bird(grab.name).body.tuning}/>
  </div>
}
