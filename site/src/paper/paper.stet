// The sheet of paper: the map, the list of its joins, and what checking it found.
import icons { Icon }
import ../game
import ../rules/chart { Join }
import ../words
import ./drawing { Drawing }
import ./explanation
import ./findings { Findings }

pub view Paper() {
  <section class="paper light" aria-label="Your map" tabindex="-1">
    <header>
      <h2>"A map of {game.place.title()}"</h2>
      <p id="tally">"{game.map.joins().size} of {2 * game.world.field_count()} joins"</p>
    </header>
    if game.progress.score is some(score) { <Findings score={score}/> } else { <Draft/> }
  </section>
}

view Draft() {
  fn check() {
    game.check()
    if game.is_solved { Window.focus("discovery") }
  }

  <Drawing key={game.fresh_starts}/>
  if game.progress.threads.is_empty() {
    <p class="tip">"To join two edges, click their dots, or drag from one to the other."</p>
  }
  <ul class="joins" aria-label="Joins" tabindex="-1">
    for number, thread in game.progress.threads key number {
      // A gap stays where a join was rubbed out, so that a double click doesn't take the next one
      // too.
      if thread is some(join) {
        <JoinRow join={join} number={number}/>
      } else {
        <li aria-hidden="true"></li>
      }
    }
  </ul>
  if game.place.is_guided() and game.wrong_map is none { <Primer/> }
  <footer>
    <div class="verdict" role="status">
      if game.wrong_map is some(map) {
        <p id="objection">{explanation.objection(map, game.outing.notebook)}</p>
      }
    </div>
    <label>
      <input
        type="checkbox"
        role="switch"
        checked={game.is_guided}
        on.change={game.set_guided(checked)}
      />
      "Spell out each crossing"
    </label>
    <button
      class="primary"
      disabled={not game.map.is_complete() or game.wrong_map is not none}
      on.click={check()}
    >
      "Check my map"
    </button>
  </footer>
}

view Primer() {
  <div class="primer">
    <p>
      "No lane here leads away. Find out where each one rejoins, and the fog will lift on the shape of the world."
    </p>
    <ol>
      <li><strong>"Walk"</strong>" through a hedge, and plant a sign in any meadow."</li>
      <li><strong>"Join"</strong>" the edge that you left by to the one that you came in by."</li>
      <li><strong>"Twist"</strong>" the join if it swapped your left and right."</li>
    </ol>
  </div>
}

view JoinRow(join: Join, number: Int) {
  <li class="ink-{number}">
    <span class="bead">"{number + 1}"</span>
    <span class="ends">
      <span>{words.edge_name(join.from)}</span>" "<span>{words.edge_name(join.to)}</span>
    </span>
    <button
      class="small toggle"
      aria-label="Twist join {number + 1}"
      aria-pressed={join.is_twisted}
      on.click={game.join(Join { ..join, is_twisted: not join.is_twisted })}
    >
      "Twist"
    </button>
    <button
      class="small ghost icon"
      aria-label="Rub out join {number + 1}"
      on.click={game.erase(join.from)}
    >
      <Icon name={icons.x}/>
    </button>
  </li>
}
