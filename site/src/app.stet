import ./keys
import ./notebook { Notebook }
import ./paper/paper { Paper }
import ./stage { Caption, Stage }

view Page() {
  <div class="app dark" on.keydown={keys.press(event)}>
    <header>
      <h1>"Where the Lanes Rejoin"</h1>
    </header>
    <main>
      <section class="outdoors" aria-label="The walk">
        <Stage/>
        <Caption/>
        <Notebook/>
      </section>
      <Paper/>
    </main>
  </div>
}
