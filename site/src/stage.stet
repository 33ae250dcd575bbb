// The fields, with the controls for walking in them.
import icons { Icon }
import ./game
import ./guide
import ./rules/facing { Side }
import ./rules/outing { full_daylight, letters }
import ./scene/scenery { Scenery }
import ./words

pub view Stage() {
  <div class="stage">
    <Scenery/>
    for direction in Side.all { <Gate direction={direction}/> }
    <Daylight/>
  </div>
}

view Gate(direction: Side) {
  live is_trodden = game.outing.shows_footprints(game.outing.pose, direction, not game.is_solved)

  <button
    class="gate gate-{direction.name}"
    class.see-through={game.is_solved}
    aria-label="Walk {words.way(direction)}"
    aria-description={if @is_trodden { some("Walked already") } else { none }}
    disabled={game.outing.is_dark()}
    on.click={game.perform(:cross(direction))}
  >
    <Icon name={icons.arrow_up}/>
  </button>
}

view Daylight() {
  live left = game.outing.daylight

  <div class="daylight">
    <Icon name={if @left == 0 { icons.moon } else { icons.sun }}/>
    <div>
      <p id="daylight">
        "Day {game.outing.day} · " <span>"{@left.with_noun("crossing", "crossings")} left"</span>
      </p>
      <div class="measures">
        for measure in 0..full_daylight(game.world.field_count()) {
          <span class.spent={measure >= @left}></span>
        }
      </div>
    </div>
  </div>
}

// Says what's in this field, and offers what can be done here.
pub view Caption() {
  <div class="caption" tabindex="-1">
    <div role="status">
      <p id="sighting">{words.sighting(game.outing.seen())}</p>
      <p id="advice">{guide.advice(game.outing, game.progress, game.is_guided)}</p>
    </div>
    if game.can(:plant) {
      <button class="primary" on.click={game.perform(:plant)}>
        <Icon name={icons.signpost}/>
        "Plant sign {letters[game.outing.signs.size]}"
      </button>
    }
    if game.can(:sleep) {
      <button class="primary" on.click={game.perform(:sleep)}>
        <Icon name={icons.bed}/>"Sleep till morning"
      </button>
    }
  </div>
}
