import icons { Icon }
import widgets/dialog
import ./atlas { Atlas }
import ./game
import ./keys
import ./notebook { Notebook }
import ./paper/paper { Paper }
import ./stage { Caption, Stage }

view Page() {
  var is_choosing = false

  <div class="app dark" on.keydown={keys.press(event)}>
    <header>
      <h1>"Where the Lanes Rejoin"</h1>
      <button class="ghost" on.click={@is_choosing = true}>
        <Icon name={icons.map}/>"Villages"
      </button>
      <button class="ghost" on.click={await offer_fresh_start()}>
        <Icon name={icons.rotate_ccw}/>
        "Start afresh"
      </button>
    </header>
    <main>
      <section class="outdoors" aria-label="The walk">
        <Stage/>
        <Caption/>
        <Notebook/>
      </section>
      <Paper key={game.place.key()}/>
    </main>
    if @is_choosing { <Atlas on.close={@is_choosing = false}/> }
    <dialog.ConfirmDialog/>
  </div>
}

fn offer_fresh_start() {
  place = game.place
  is_sure = await dialog.confirm(
    "Start {place.title()} afresh?",
    detail: "Your signs, your notebook and your map will go. You keep any stars.",
    accept: "Clear it all",
    is_destructive: true,
  )

  // Another tab may have gone somewhere else while the question was open.
  if is_sure and game.place == place { game.start_afresh() }
}
