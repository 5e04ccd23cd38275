// Stet's dialogs, joined to the game's keys. A keydown never leaves a dialog, so the page can't
// hear it there.
import widgets/dialog
import ./keys

// Escape and a click outside both close it.
pub view Dialog(on.close, children: view(), ...dialog) {
  <dialog.Dialog ... on.close={on.close()} on.keydown={keys.press(event)}>children()</dialog.Dialog>
}

// A click outside does nothing.
pub view AlertDialog(on.close, children: view(), ...dialog) {
  <dialog.AlertDialog ... on.close={on.close()} on.keydown={keys.press(event)}>
    children()
  </dialog.AlertDialog>
}
