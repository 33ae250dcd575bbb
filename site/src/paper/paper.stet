// The sheet of paper: the map, and the list of its joins.
import icons { Icon }
import ../game
import ../rules/chart { Join }
import ../words
import ./drawing { Drawing }

pub view Paper() {
  live total = 2 * game.world.field_count()
  live drawn = game.map.joins().size

  <section class="paper light" aria-label="Your map">
    <header>
      <h2>"A map of {game.place.title()}"</h2>
      <p id="tally">"{@drawn} of {@total} joins"</p>
    </header>
    <Drawing/>
    if @drawn == 0 {
      <p class="tip">"To join two edges, click their dots, or drag from one to the other."</p>
    }
    <ul class="joins" aria-label="Joins" tabindex="-1">
      for number, thread in game.progress.threads key number {
        if thread is some(join) { <JoinRow join={join} number={number}/> }
      }
    </ul>
    <footer>
      <label>
        <input
          type="checkbox"
          role="switch"
          checked={game.is_guided}
          on.change={game.set_guided(checked)}
        />
        "Spell out each crossing"
      </label>
    </footer>
  </section>
}

view JoinRow(join: Join, number: Int) {
  <li class="ink-{number}">
    <span class="bead">"{number + 1}"</span>
    <span class="ends">
      <span>{words.edge_name(join.from)}</span>" "<span>{words.edge_name(join.to)}</span>
    </span>
    <button
      class="small toggle"
      aria-label="Twist join {number + 1}"
      aria-pressed={join.is_twisted}
      on.click={game.join(Join { ..join, is_twisted: not join.is_twisted })}
    >
      "Twist"
    </button>
    <button
      class="small ghost icon"
      aria-label="Rub out join {number + 1}"
      on.click={game.erase(join.from)}
    >
      <Icon name={icons.x}/>
    </button>
  </li>
}
