// The notebook is a strip of the fields that the walker has been in, each as it looked then.
import browser
import icons { Icon }
import ./game
import ./keys
import ./paper/sketch { FieldSketch }
import ./rules/outing { Entry }
import ./scene/vector { toward }
import ./words

// An arrow key scrolls by about two notes.
const scroll_step = 144.0

fn leaf_through(event: KeyEvent) {
  way = keys.take_arrow(event) else return
  strip = document.get_element_by_id("notebook") else panic("the notebook heard the key")
  strip.scroll_by(toward(way).x * scroll_step, 0)
}

pub view Notebook() {
  <div
    id="notebook"
    class="notebook"
    role="group"
    aria-label="Notebook"
    tabindex="0"
    on.mousedown={event.prevent_default()}
    on.keydown={leaf_through(event)}
  >
    <ol>
      for i, entry in game.outing.notebook key i {
        // Each day begins with an entry that isn't a crossing.
        <Note entry={entry} crossing={i + 1 - entry.day}/>
      }
    </ol>
  </div>
}

view Note(entry: Entry, crossing: Int) {
  <li>
    if entry.direction is some(direction) {
      <span
        class="step going-{direction.name}"
        role="img"
        aria-label="Crossing {crossing}, {words.way(direction)}"
      >
        <small>"{crossing}"</small>
        <Icon name={icons.arrow_up}/>
      </span>
    } else {
      <span class="day">"Day {entry.day}"</span>
    }
    <svg class="tile" viewBox="-40 -40 80 80" role="img" aria-label={words.sighting(entry.seen)}>
      if entry.seen is some(seen) { <FieldSketch seen={seen}/> }
    </svg>
  </li>
}
