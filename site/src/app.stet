import ./stage { Stage }

view Page() {
  <div class="app dark">
    <header>
      <h1>"Where the Lanes Rejoin"</h1>
    </header>
    <main>
      <section class="outdoors" aria-label="The walk"><Stage/></section>
    </main>
  </div>
}
