// What the page shows once the map has been accepted.
import icons { Icon }
import ../game
import ../model/model { Model }
import ../rules/progress { Score }
import ../rules/surface { surface_of }
import ../stars { Stars }
import ./drawing { Drawing }
import ./explanation

pub view Findings(score: Score) {
  live found = surface_of(game.world)

  <div class="discovery">
    <Model key={@found.name} surface={@found}/>
    <div>
      <h3 id="discovery" tabindex="-1"><small>"You've been walking on "</small>{@found.title}</h3>
      <p id="feat"><Stars count={score.stars()}/>" {explanation.feat(score)}"</p>
      <Onward/>
    </div>
  </div>
  <p class="portrait">{explanation.portrait(@found)}</p>
  <Drawing/>
  <ol class="reasons" aria-label="How we know">
    <li>
      "{explanation.counting(game.world)} " <strong>{explanation.euler_sum(game.world)}</strong>
    </li>
    <li>{explanation.sidedness(game.world)}</li>
    <li>{explanation.conclusion(@found)}</li>
  </ol>
}

view Onward() {
  if game.place.next_village() is some(village) {
    <button class="primary" on.click={game.travel(:village(village))}>
      "On to {village.title}"
      <Icon name={icons.arrow_right}/>
    </button>
  } else {
    <button class="primary" on.click={game.explore(game.world.field_count())}>
      "On to an uncharted parish"
      <Icon name={icons.arrow_right}/>
    </button>
  }
}
