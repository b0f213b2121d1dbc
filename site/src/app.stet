import ./stage { Stage }

view Page() {
  <main>
    <header class="masthead">
      <h1>"Woodpeckers down the pole"</h1>
    </header>
    <section class="stage" aria-label="The toy"><Stage/></section>
  </main>
}
