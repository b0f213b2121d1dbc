import widgets/toasts
import ./box { BirdBox }
import ./controls { PoleControls, Toolbar }
import ./magnifier { Magnifier }
import ./stage { Stage }
import ./ticker { Ticker }
import ./workshop { Workshop }

view Page() {
  <main>
    <header class="masthead">
      <h1>"Woodpeckers down the pole"</h1>
      <p>"Click a bird to flick it. Nothing drives it but its own fall."</p>
    </header>
    <section class="theater" aria-label="The toy">
      <Toolbar/>
      <Stage/>
      <PoleControls/>
    </section>
    <div class="instruments">
      <BirdBox/>
      <section class="panel inspector" aria-label="The chosen bird">
        <Magnifier/>
        <Workshop/>
      </section>
      <section class="panel" aria-label="The tape of pecks"><Ticker/></section>
    </div>
    <toasts.ToastList/>
  </main>
}
