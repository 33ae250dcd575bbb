// The notebook is a strip of the fields that the walker has been in, each as it looked then.
import browser
import icons { Icon }
import ./game
import ./keys
import ./paper/sketch { FieldSketch }
import ./rules/evidence { crossing_numbers }
import ./rules/outing { Entry }
import ./scene/vector { toward }
import ./words

// An arrow key scrolls by about two notes.
const scroll_step = 144.0

fn strip() -> Element {
  document.get_element_by_id("notebook") else panic("the notebook is always drawn")
}

fn leaf_through(event: KeyEvent) {
  way = keys.take_arrow(event) else return
  strip().scroll_by(toward(way).x * scroll_step, 0)
}

fn middle_of(element: Element) -> F64 {
  box = element.get_bounding_client_rect()
  box.x + box.width / 2.0
}

// Each note is handed its own number, since looking them up would redraw them all at every step.
fn numbered(notebook: [Entry]) -> List<(Entry, Int)> {
  numbers = crossing_numbers(notebook)
  List.filled_by(notebook.size, line => (notebook[line], numbers[line]))
}

pub view Notebook() {
  var is_turned_back = false

  // Only the strip moves, since on a phone, scrolling the page would take the clue out of sight.
  task turn_to_the_clue {
    restart on game.place, game.wrong_map, game.blamed_crossing

    await next_draw()
    note = document.get_element_by_id("blamed") else return
    strip().scroll_by(middle_of(note) - middle_of(strip()), 0)
    @is_turned_back = true
  }

  // Otherwise the crossings that follow a clue would be written out of sight.
  task catch_up_with_the_walk {
    restart on game.place, game.outing.notebook.size

    if @is_turned_back { Window.scroll("notebook", 0, 0) }
    @is_turned_back = false
  }

  <div
    id="notebook"
    class="notebook"
    role="group"
    aria-label="Notebook"
    tabindex="0"
    on.mousedown={event.prevent_default()}
    on.keydown={leaf_through(event)}
  >
    <ol>
      for i, line in numbered(game.outing.notebook) key i {
        <Note entry={line.0} crossing={line.1}/>
      }
    </ol>
  </div>
}

view Note(entry: Entry, crossing: Int) {
  live is_blamed = entry.direction is not none and game.blamed_crossing == crossing

  <li id={if @is_blamed { "blamed" }} aria-current={if @is_blamed { "true" }}>
    if entry.direction is some(direction) {
      <span
        class="step going-{direction.name}"
        role="img"
        aria-label="Crossing {crossing}, {words.way(direction)}{if @is_blamed { ", which the clue names" } else { "" }}"
      >
        <small>"{crossing}"</small>
        <Icon name={icons.arrow_up}/>
      </span>
    } else {
      <span class="day">"Day {entry.day}"</span>
    }
    <svg class="tile" viewBox="-40 -40 80 80" role="img" aria-label={words.sighting(entry.seen)}>
      if entry.seen is some(seen) { <FieldSketch seen={seen}/> }
    </svg>
  </li>
}
