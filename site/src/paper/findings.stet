// What the page shows once the map has been accepted.
import icons { Icon }
import ../dialogs
import ../game
import ../model/model { Model }
import ../rules/progress { Score }
import ../stars { Stars }
import ../travel
import ./explanation
import ./reasons { Reasons }

// `children` is the picture of the map.
pub view Findings(score: Score, children: view()) {
  live found = game.place.surface()

  <div class="discovery">
    <Model key={@found.name} id="model" surface={@found}/>
    <div>
      <h3 id="discovery" tabindex="-1"><small>"You've been walking on "</small>{@found.title}</h3>
      <p id="feat"><Stars count={score.stars()}/>" {explanation.feat(score)}"</p>
      if game.place is :made(_) {
        <button class="primary" on.click={dialogs.open(:workshop)}>"Make a world"</button>
      } else {
        <Onward/>
      }
    </div>
  </div>
  <p class="portrait">{explanation.portrait(@found)}</p>
  children()
  <Reasons world={game.world} found={@found} sheet="your map"/>
}

view Onward() {
  live next = game.place.next_village()

  fn go_on() {
    if @next is none and not await travel.make_way_for_a_parish() { return }
    travel.show_the_fields()
    if @next is some(village) {
      game.travel(:village(village))
    } else {
      game.explore(game.world.field_count())
    }
  }

  <button class="primary" on.click={await go_on()}>
    "On to {@next?.title else "an uncharted parish"}"
    <Icon name={icons.arrow_right}/>
  </button>
}
