// The buttons around the stage.
import icons { Icon }
import ./bench { Pace }
import ./collar { Finish }
import ./scenes { Scene }
import ./sound

pub view Toolbar() {
  <div class="toolbar">
    <button class="primary" on.click={bench.flick_all()}>
      <Icon name={icons.pointer}/>"Flick all"
    </button>
    <button on.click={bench.turn_all_over()}><Icon name={icons.refresh_cw}/>"Turn all"</button>
    <button on.click={bench.line_up()}><Icon name={icons.arrow_up_to_line}/>"Line up"</button>
    <label class="switch">
      <input
        type="checkbox"
        role="switch"
        checked={bench.keeps_turning}
        on.change={bench.set_keeps_turning(checked)}
      />
      "Keep turning"
    </label>
    <div class="clock">
      <SoundButton/>
      <PauseButton/>
      <div class="segmented" role="group" aria-label="Pace">
        for pace in Pace.all {
          <button
            aria-label={pace.spoken}
            title={pace.spoken}
            aria-pressed={pace == bench.pace}
            on.click={bench.set_pace(pace)}
          >
            {pace.label}
          </button>
        }
      </div>
    </div>
  </div>
}

view SoundButton() {
  <button
    class="icon"
    aria-label="Sound"
    title="Sound"
    aria-pressed={sound.is_on}
    on.click={sound.toggle()}
  >
    <Icon name={if sound.is_on { icons.volume_2 } else { icons.volume_x }}/>
  </button>
}

view PauseButton() {
  live label = if bench.is_paused { "Play" } else { "Pause" }

  <button class="icon" aria-label={@label} title={@label} on.click={bench.toggle_pause()}>
    <Icon name={if bench.is_paused { icons.play } else { icons.pause }}/>
  </button>
}

pub view ScenePicker() {
  <div class="scenes segmented" role="group" aria-label="Things to try">
    for scene in Scene.all {
      <button aria-pressed={scene == bench.scene} on.click={bench.set_out(scene)}>
        {scene.title}
      </button>
    }
  </div>
}

pub view PoleControls() {
  <div class="plinths">
    for which, each in bench.toy.poles key which {
      <Plinth which={which} finish={each.finish} has_run_down={each.has_run_down()}/>
    }
  </div>
}

view Plinth(which: Size, finish: Finish, has_run_down: Bool) {
  <div class="plinth">
    <select
      aria-label="Finish of pole {which + 1}"
      value={finish}
      on.change={bench.refinish(which, value)}
    >
      for choice in Finish.all { <option value={choice.name}>{choice.label}</option> }
    </select>
    <button
      class="icon"
      class.ready={has_run_down}
      aria-label="Turn pole {which + 1} over"
      title="Turn it over"
      on.click={bench.turn_over(which)}
    >
      <Icon name={icons.refresh_cw}/>
    </button>
  </div>
}
