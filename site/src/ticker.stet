// The tape of pecks, with a lane for each bird and the rhythm that's read from it.
import ./bench
import ./bird { Name }
import ./body { ticks_a_second }
import ./paper { lane_height, ticks_in_view }
import ./tape { Tape }

pub view Ticker() {
  live fed = paper.fed_until(bench.toy)
  live until = @fed - bench.wound_back

  <div class="ticker">
    <header>
      <h2>"Tape"</h2>
      <p>"One mark each time a beak meets the pole."</p>
      <Winder most={paper.most_winding(@fed)}/>
    </header>
    <div class="lanes">
      <div class="lane heads" aria-hidden="true">
        <span></span>
        <Ruler until={@until}/>
        <span>"pecks"</span>
        <span>"a second"</span>
        <span>"mm each"</span>
      </div>
      for name in Name.all {
        <Lane name={name} tape={bench.toy.bird(name).tape} until={@until}/>
      }
    </div>
  </div>
}

// The slider's right end is the present, so its value is the negative of the winding.
view Winder(most: Int) {
  live seconds = F64(bench.wound_back) / F64(ticks_a_second)

  <label class="winder">
    "Wind back"
    <input
      type="range"
      min={-(most / 100 * 100)}
      max="0"
      step="100"
      disabled={most < 100}
      aria-valuetext="{@seconds.to_fixed(2)} seconds ago"
      value={-bench.wound_back}
      on.input={bench.wind_back(-value)}
    />
  </label>
}

view Ruler(until: Int) {
  <div class="ruler">
    for second in paper.seconds_in_view(until) {
      x = paper.x_of(second * ticks_a_second, until) / paper.width
      <span style.left="{(100.0 * x).round_to(2)}%">"{second} s"</span>
    }
  </div>
}

view Lane(name: Name, tape: Tape, until: Int) {
  live rhythm = tape.rhythm_at(until)

  <div
    class="lane plumage-{name.name}"
    class.chosen={name == bench.chosen}
    role="group"
    aria-label="{name.label}'s lane"
  >
    <button class="plain" aria-label="Inspect {name.label}" on.click={bench.choose(name)}>
      {name.label}
    </button>
    <svg viewBox="0 0 {paper.width} {lane_height}" preserveAspectRatio="none" aria-hidden="true">
      <path class="marks" d={paper.strokes(tape.between(until - ticks_in_view, until), until)}/>
    </svg>
    <Reading text="{tape.total_at(until)}" unit="pecks"/>
    <Reading text={@rhythm?.pecks_a_second.to_fixed(1) else "–"} unit="a second"/>
    <Reading text={@rhythm?.millimeters_a_peck.to_fixed(1) else "–"} unit="mm each"/>
  </div>
}

view Reading(text: Str, unit: Str) {
  <span><span class="figure">{text}</span><span class="unit sr-only">" {unit}"</span></span>
}
