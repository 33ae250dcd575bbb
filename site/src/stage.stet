// The fields, with the controls for walking in them.
import icons { Icon }
import ./game
import ./rules/facing { Side }
import ./scene/scenery { Scenery }

pub table way(direction: Side) -> Str {
  :top    => "up"
  :right  => "right"
  :bottom => "down"
  :left   => "left"
}

pub view Stage() {
  <div class="stage">
    <Scenery/>
    for direction in Side.all {
      <button
        class="gate gate-{direction.name}"
        aria-label="Walk {way(direction)}"
        disabled={game.outing.is_dark()}
        on.click={game.perform(:cross(direction))}
      >
        <Icon name={icons.arrow_up}/>
      </button>
    }
  </div>
}
