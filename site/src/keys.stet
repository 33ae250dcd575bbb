// The keyboard's commands.
import browser
import widgets/shortcuts { Command }
import ./game
import ./rules/facing { Side }
import ./rules/outing { Deed }
import ./words

pub const commands: List<Command<Deed>> = Side.all.map(direction => {
  way = words.way(direction)
  Command { id: Deed.cross(direction), label: "Walk {way}", keys: way }
})
  + [
    Command { id: Deed.plant, label: "Plant a sign", keys: "p" },
    Command { id: Deed.sleep, label: "Sleep, once it's dark", keys: "z" },
  ]

var listener = shortcuts.Listener()

// Holding a key down takes just one step, or it would use up the whole day.
pub fn press(event: KeyEvent) {
  if is_for_a_box(event) { return }
  if @listener.press(event, commands) is some(deed) and not event.repeat { game.perform(deed) }
}

// Text boxes and popups keep their keys. The listener only leaves them to a box that can be typed
// in, and only a modal dialog stops them by itself.
fn is_for_a_box(event: KeyEvent) -> Bool {
  target = browser.event_of(event.handle)?.target_element else return false
  target.closest("textarea, input:not([type=checkbox]), [role=dialog]") is not none
}

// Takes an arrow key for the element that has the focus, so that the walker stays put. Such an
// element prevents on.mousedown, so that only Tab gives it the focus.
pub fn take_arrow(event: KeyEvent) -> Side? {
  pressed = try shortcuts.keys_of(event)
  direction = try Side.all.first_where(side => words.way(side) == pressed)
  event.prevent_default()
  event.stop_propagation()
  direction
}
