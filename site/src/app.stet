import widgets/toasts
import ./bench
import ./box { BirdBox, Carried }
import ./controls { PoleControls, ScenePicker, Toolbar }
import ./hand
import ./magnifier { Magnifier }
import ./primer { Primer }
import ./results { Results }
import ./scenes
import ./stage { Stage }
import ./ticker { Ticker }
import ./workshop { Workshop }

view Page() {
  <main
    on.pointermove={hand.move(event)}
    on.pointerup={hand.release(event)}
    on.pointercancel={hand.interrupt(event)}
    on.keydown.escape={hand.cancel()}
  >
    <header class="masthead">
      <h1>"Woodpeckers down the pole"</h1>
      <ScenePicker/>
      <p class="how">
        "Click a bird to flick it, or drag it to another pole. Nothing drives it but its own fall."
      </p>
      <p class="story" aria-live="polite">{scenes.story(bench.scene)}</p>
    </header>
    <section class="theater" aria-label="The toy">
      <Toolbar/>
      <Stage/>
      <PoleControls/>
    </section>
    <div class="instruments">
      <BirdBox/>
      <section class="panel inspector" aria-label="The chosen bird">
        <Magnifier/>
        <Workshop/>
      </section>
      <section class="panel" aria-label="The tape of pecks"><Ticker/></section>
    </div>
    <Results/>
    <Primer/>
    <Carried/>
    <toasts.ToastList/>
  </main>
}
