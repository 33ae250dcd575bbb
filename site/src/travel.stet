// What the page does around a move to another place, whichever control or link asked for it.
import ./dialogs
import ./game
import ./rules/plan { Plan }

pub fn walk_in(plan: Plan) {
  game.travel(:made(plan))
  dialogs.close()
  show_the_fields()
}

// On a phone, the fields are above the map, and may be out of sight.
pub fn show_the_fields() { Window.scroll_into_view("scenery") }
