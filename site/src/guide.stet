// Tells the player what to do next.
import ./rules/chart { Chart, Join, Passage }
import ./rules/evidence { latest_join }
import ./rules/outing { Outing, letters }
import ./rules/progress { Progress }

pub fn advice(outing: Outing, progress: Progress, is_guided: Bool) -> Text {
  map = progress.map(outing.world)
  if progress.score is not none {
    return "The fog has lifted. Every village that you see is the same one, and every walker is you."
  }

  if is_guided and unmapped_join(outing, map) is some(join) { return spell_out(join, map) }
  if outing.can(:plant) {
    return "All meadows look alike. Plant a sign, and you'll know this one again."
  }

  if map.is_complete() and not progress.wrong_maps.has(map.joins()) {
    return "Every edge has a partner. Check your map when you're ready."
  }

  if outing.is_dark() {
    return "It's too dark to go on. You can work on your map, or sleep and wake in the village."
  }

  if outing.notebook.last()?.direction is none {
    return "Take any lane out of the village, with the arrows here or on your keyboard."
  }

  if is_guided and map.is_complete() {
    return "Your map has a mistake in it. Walk its lanes, and see which one disagrees."
  }

  if is_guided { return "Try a lane that isn't on your map yet." }
  if latest_join(outing.notebook) is none {
    return "The last meadow had no sign, so there's no telling which edge you left it by."
  }

  "Which edge of the last letter did you leave by, and which edge of this one is behind you?"
}

// The join that the walker has just come through, unless the map has it already.
pub fn unmapped_join(outing: Outing, map: Chart) -> Join? {
  join = try latest_join(outing.notebook)
  if map.passage(join.from) == Passage { to: join.to, is_twisted: join.is_twisted } {
    none
  } else {
    join
  }
}

fn spell_out(join: Join, map: Chart) -> Text {
  if map.passage(join.from)?.to == join.to {
    return if join.is_twisted {
      "One end of that lane had a mirrored letter and the other didn't, so press Twist on its join."
    } else {
      "That lane didn't swap your left and right, so take the twist off its join."
    }
  }

  left = "You left {letters[join.from.field]} by its {join.from.side.name} edge"
  entered = "came into {letters[join.to.field]} by its {join.to.side.name}"
  "{left} and {entered}. Join those two on your map."
}
