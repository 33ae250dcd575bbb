// The notebook is a strip of the fields that the walker has been in, each as it looked then.
import icons { Icon }
import ./game
import ./paper/sketch { FieldSketch }
import ./rules/outing { Entry }
import ./words

pub view Notebook() {
  <div class="notebook">
    <ol aria-label="Notebook">
      for i, entry in game.outing.notebook key i {
        // Each day begins with an entry that isn't a crossing.
        <Note entry={entry} crossing={i + 1 - entry.day}/>
      }
    </ol>
  </div>
}

view Note(entry: Entry, crossing: Int) {
  <li>
    if entry.direction is some(direction) {
      <span
        class="step going-{direction.name}"
        role="img"
        aria-label="Crossing {crossing}, {words.way(direction)}"
      >
        <small>"{crossing}"</small>
        <Icon name={icons.arrow_up}/>
      </span>
    } else {
      <span class="day">"Day {entry.day}"</span>
    }
    <svg class="tile" viewBox="-40 -40 80 80" role="img" aria-label={words.sighting(entry.seen)}>
      if entry.seen is some(seen) { <FieldSketch seen={seen}/> }
    </svg>
  </li>
}
