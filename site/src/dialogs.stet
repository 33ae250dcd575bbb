// Which dialog is open over the game, and the frame that they all share. A question such as
// "Remove it?" isn't one of them, and opens on top.
import widgets/dialog

pub type Dialog = atlas | workshop | help

pub var shown: Dialog? = none

// This takes the place of any that's open.
pub fn open(chosen: Dialog) { @shown = chosen }

pub fn close() { @shown = none }

pub view Frame(heading: Str, children: view(), ...dialog) {
  <dialog.Dialog class="light" on.close={close()} ...>
    <header>
      <h2>{heading}</h2>
      <button class="ghost small" on.click={close()}>"Close"</button>
    </header>
    children()
  </dialog.Dialog>
}
