import widgets/dialog
import widgets/toasts
import ./bench
import ./box { BirdBox, Carried }
import ./controls { PoleControls, ScenePicker, Toolbar }
import ./hand
import ./journal
import ./magnifier { Magnifier }
import ./primer { Primer }
import ./results { Results }
import ./scenes
import ./stage { Stage }
import ./ticker { Ticker }
import ./workshop { Workshop }

claim before journal.clear() { dialog.confirm returned true }

view Page() {
  <main
    on.pointermove={hand.move(event)}
    on.pointerup={hand.release(event)}
    on.pointercancel={hand.interrupt(event)}
    on.keydown.escape={hand.cancel()}
  >
    <header class="masthead">
      <div class="title"><h1>"Woodpeckers down the pole"</h1><a href="#logbook">"Logbook"</a></div>
      <ScenePicker/>
      <p class="how">
        "Click a bird to flick it, or drag it to another pole. Nothing drives it but its own fall."
      </p>
      <p class="story" aria-live="polite">{scenes.story(bench.scene)}</p>
    </header>
    <section class="theater" aria-label="The toy">
      <Toolbar/>
      <Stage/>
      <PoleControls/>
    </section>
    <div class="instruments">
      <BirdBox/>
      <section class="panel inspector" aria-label="The chosen bird">
        <Magnifier/>
        <Workshop/>
      </section>
      <section class="panel" aria-label="The tape of pecks"><Ticker/></section>
    </div>
    <section id="logbook" class="panel logbook" aria-label="The logbook"><Results/></section>
    <Primer/>
    <Carried/>
    <dialog.ConfirmDialog/>
    <toasts.ToastList/>
  </main>
}
