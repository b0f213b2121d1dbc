// The drawing of a bird. The colors of each one's plumage are in style.css.
import ./bird { Name }
import ./collar { Collar }
import ./outline { beak_tip, tail_tip }
import ./tuning { Tuning, Weight }

// A bird with its spring and collar, which is at the origin.
pub view Figure(name: Name, tuning: Tuning, collar: Collar, is_asleep: Bool = false) {
  <g class="plumage-{name.name}">
    <path
      class="coil"
      d={outline.coil(collar, tuning.spring)}
      stroke-width={0.55 + F64(tuning.spring) / 130.0}
    />
    <g class="carving" transform={outline.leaning(collar.lean)}>
      <Carving/>
      <Eye is_shut={is_asleep}/>
      <Washers count={tuning.weight}/>
    </g>
    <g class="collar" transform="rotate({collar.tilt().to_degrees().to_fixed(2)})">
      <rect class="sleeve" x="-7.5" y="-5" width="15" height="10" rx="1.6"/>
      <rect class="shine" x="-4.6" y="-4" width="2.2" height="8" rx="1"/>
    </g>
  </g>
}

view Carving() {
  <path class="tail" d="M 29 12 L {tail_tip.in_path()} L 35.5 31 L 38 34 L 42 10 Z"/>
  <path class="crest" d="M 23 -32 C 25 -39 34 -40.5 45 -39 L 40.5 -35.5 L 45.5 -33 L 37 -25 Z"/>
  <path class="beak" d="M {beak_tip.in_path()} L 22.5 -30.2 L 22.5 -24.4 Z"/>
  <path
    class="coat"
    d="M 20.5 -27 C 20.5 -38 38 -38 38.5 -26 C 38.7 -21 39 -18 41.5 -12 C 46 -1 45 12 37 23 C 26 17 20.5 8 21 -3 C 21.2 -10 25 -15 24.5 -19.5 C 22 -21.5 20.5 -24 20.5 -27 Z"
  />
  <path
    class="breast"
    d="M 21 -25 C 26 -23 31 -24 35.5 -27 C 35 -21 31 -18 31 -11 C 30 0 31 12 37 23 C 26 17 20.5 8 21 -3 C 21.2 -10 25 -15 24.5 -19.5 C 23 -20.8 21.6 -22.5 21 -25 Z"
  />
  <path class="wing" d="M 35 -14 C 44 -13 47.5 2 42.5 24 C 32 14 26.5 -8 35 -14 Z"/>
  <path class="bars" d="M 35.5 9 l 8.4 -1.6 M 37.6 13.5 l 5.7 -1 M 40 17.8 l 2.7 -0.5"/>
}

view Eye(is_shut: Bool) {
  if is_shut {
    <path class="eyelid" d="M 24.8 -29.2 q 2.7 3 5.4 0"/>
  } else {
    <circle class="eye" cx="27.5" cy="-28.6" r="2.9"/>
    <circle class="pupil" cx="26.9" cy="-28.6" r="1.6"/>
  }
}

// The washers are threaded on a pin through the wing.
view Washers(count: Weight) {
  for washer in 0..count {
    <rect class="washer" x="33.6" y={3.0 - 1.7 * F64(washer)} width="7.4" height="1.7" rx="0.6"/>
  }
}
