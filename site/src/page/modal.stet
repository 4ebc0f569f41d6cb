// The page's dialog. Use this in place of Stet's own, or a double click may reach the map.
import widgets/dialog
import ./double_click

// A dialog keeps its presses from the page around it, so this has to note them itself.
pub view Modal(on.close, children: view(), ...dialog) {
  <dialog.Dialog on.close={on.close()} on.pointerdown={double_click.note(event)} ...>
    children()
  </dialog.Dialog>
}
