// What Delete removes.
import ../rules/square { Piece }
import ./choice
import ./commands
import ./editor
import ./layout

// A command's button on the track, or a piece's handle.
pub type Focused = command(Size) | piece(Piece)

// Removes whichever was chosen last. Returns false if that has gone, or is a piece that must stay.
pub fn remove_chosen(focused: Focused? = none) -> Bool {
  if choice.is_piece_last {
    in_focus = if focused is some(:piece(piece)) { some(piece) } else { none }
    piece = choice.piece else in_focus else return false
    if not editor.plan.square.can_remove(piece) { return false }
    layout.remove(piece)
    return true
  }

  // In a drag the focus stays on one button, while the command that's held may pass to another.
  if focused is some(:command(position)) and not commands.is_dragging { commands.choose(position) }
  commands.remove(choice.command else return false)
  true
}

// The same for a key on a button or a handle, where Backspace does too. A finger can choose a thing
// of the other kind and leave the focus here, and then the key goes on to the page's shortcuts.
pub fn press_on(focused: Focused, event: KeyEvent) -> Bool {
  if event.key != "Delete" and event.key != "Backspace" { return false }
  if (focused is :piece(_)) != choice.is_piece_last { return false }
  event.prevent_default()
  event.stop_propagation()
  remove_chosen(focused: focused)
}
