import ./controls { PoleControls, Toolbar }
import ./stage { Stage }

view Page() {
  <main>
    <header class="masthead">
      <h1>"Woodpeckers down the pole"</h1>
      <p>"Click a bird to flick it. Nothing drives it but its own fall."</p>
    </header>
    <section class="theater" aria-label="The toy">
      <Toolbar/>
      <Stage/>
      <PoleControls/>
    </section>
  </main>
}
