// The sheet of paper: the map, the list of its joins, and what checking it found.
import ../game
import ../guide
import ../rules/world { World }
import ./drawing { Drawing }
import ./explanation
import ./findings { Findings }
import ./joins { Joins }

pub view Paper() {
  <section class="paper light" aria-label="Your map" tabindex="-1">
    <header>
      <h2>"A map of {game.place.title()}"</h2>
      <p id="tally">"{game.map.joins().size} of {2 * game.world.field_count()} joins"</p>
    </header>
    if game.progress.score is some(score) {
      <Findings score={score}><MapDrawing/></Findings>
    } else {
      <Draft/>
    }
  </section>
}

view MapDrawing() {
  <Drawing
    count={game.world.field_count()}
    threads={game.progress.threads}
    signs={game.outing.signs.size}
    here={game.outing.seen()?.field}
    hint={if game.is_guided { guide.unmapped_join(game.outing, game.map) } else { none }}
    glued={if game.is_solved { World.of(game.map) } else { none }}
    is_in_ink={game.is_solved}
    on.join={game.join(value)}
  />
}

view Draft() {
  fn check() {
    game.check()
    if game.is_solved { Window.focus("discovery") }
  }

  <MapDrawing key={game.fresh_starts}/>
  <Joins threads={game.progress.threads} on.join={game.join(value)} on.erase={game.erase(value)}/>
  if game.place.is_guided() and game.wrong_map is none { <Primer/> }
  <footer>
    <div class="verdict" role="status">
      if game.wrong_map is some(map) {
        <p id="objection">{explanation.objection(map, game.outing.notebook)}</p>
      }
    </div>
    <label>
      <input
        type="checkbox"
        role="switch"
        checked={game.is_guided}
        on.change={game.set_guided(checked)}
      />
      "Spell out each crossing"
    </label>
    <button
      class="primary"
      disabled={not game.map.is_complete() or game.wrong_map is not none}
      on.click={check()}
    >
      "Check my map"
    </button>
  </footer>
}

view Primer() {
  <div class="primer">
    <p>
      "No lane here leads away. Find out where each one rejoins, and the fog will lift on the shape of the world."
    </p>
    <ol>
      <li><strong>"Walk"</strong>" through a hedge, and plant a sign in any meadow."</li>
      <li><strong>"Join"</strong>" the edge that you left by to the one that you came in by."</li>
      <li><strong>"Twist"</strong>" the join if it swapped your left and right."</li>
    </ol>
  </div>
}
