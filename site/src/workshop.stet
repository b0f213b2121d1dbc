// The controls for the chosen bird: its tuning, and where it goes.
import icons { Icon }
import ./bench
import ./bird { Name }
import ./pole { millimeter }
import ./toy { Whereabouts, pole_count }
import ./tuning { Tuning }

pub view Workshop() {
  live name = bench.chosen
  live now = bench.toy.bird(@name).body.tuning
  live whereabouts = bench.toy.whereabouts(@name)

  <div class="workshop plumage-{@name.name}">
    <header>
      <h2>{@name.label}</h2>
      <button
        class="small ghost"
        disabled={@now == @name.as_made}
        on.click={bench.retune(@name.as_made)}
      >
        <Icon name={icons.undo_2}/>"As made"
      </button>
      <button
        class="small"
        disabled={@whereabouts is not :on_pole(_)}
        on.click={bench.flick(@name)}
      >
        <Icon name={icons.pointer}/>"Flick"
      </button>
    </header>
    <Dial
      label="Spring"
      hint="stiffer pecks faster"
      reading="{@now.spring} mN·m/rad"
      low={20}
      high={100}
      step={5}
      setting={@now.spring}
      on.set={bench.retune(Tuning { ..@now, spring: value })}
    />
    <Dial
      label="Weight"
      hint="heavier pecks slower"
      reading="+{@now.weight} g"
      low={0}
      high={8}
      setting={@now.weight}
      on.set={bench.retune(Tuning { ..@now, weight: value })}
    />
    <Dial
      label="Collar gap"
      hint="wider slips more at first"
      reading="{(F64(@now.gap) / 10.0).to_fixed(1)} mm"
      low={2}
      high={16}
      setting={@now.gap}
      on.set={bench.retune(Tuning { ..@now, gap: value })}
    />
    <Places name={@name} whereabouts={@whereabouts}/>
  </div>
}

view Dial(
  label: Str,
  hint: Str,
  reading: Str,
  low: Int,
  high: Int,
  step: Int = 1,
  setting: Int,
  on.set: Int,
) {
  <label class="dial">
    <span><strong>{label}</strong><small>{hint}</small><output>{reading}</output></span>
    <input
      type="range"
      aria-label={label}
      aria-valuetext={reading}
      min={low}
      max={high}
      step={step}
      value={setting}
      on.input={on.set(value)}
    />
  </label>
}

// These do from the keyboard what a drag does.
view Places(name: Name, whereabouts: Whereabouts) {
  var millimeters_down = 0

  <div class="hang-at">
    <strong>"Hang at"</strong>
    <input
      type="range"
      aria-label="Hang at"
      aria-valuetext="{@millimeters_down} mm down"
      min="0"
      max={pole.travel / millimeter}
      step="5"
      value={edit @millimeters_down}
    />
    <output>"{@millimeters_down} mm down"</output>
  </div>
  <div class="places">
    <strong>"On pole"</strong>
    <div class="segmented" role="group" aria-label="Where {name.label} is">
      for which in 0..pole_count {
        <button
          aria-label="Hang on pole {which + 1}"
          aria-pressed={whereabouts == :on_pole(which)}
          on.click={bench.hang(name, which, @millimeters_down * millimeter)}
        >
          "{which + 1}"
        </button>
      }
      <button
        aria-label="Put in the box"
        aria-pressed={whereabouts == :in_box}
        on.click={bench.put_away(name)}
      >
        "Box"
      </button>
    </div>
  </div>
}
