// Steps of going to another place, each of which is taken from more than one part of the page.
import widgets/dialog
import ./dialogs
import ./game
import ./rules/plan { Plan }

pub fn walk_in(plan: Plan) {
  game.travel(:made(plan))
  dialogs.close()
  show_the_fields()
}

// On a phone, the fields are above the map, and may be out of sight.
pub fn show_the_fields() { Window.scroll_into_view("scenery") }

// Only one parish is kept. This is false if the player would rather keep the one that they've
// begun.
pub fn make_way_for_a_parish() -> Bool {
  parish = game.journey.unfinished_parish() else return true
  is_sure = await dialog.confirm(
    "Give up {parish.title()}?",
    detail: "You haven't mapped it yet. A new parish takes its place, and your signs, your notebook and your map will go.",
    accept: "Give it up",
    is_destructive: true,
  )

  if is_sure { game.give_up(parish) }
  is_sure
}
