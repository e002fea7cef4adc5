// The keyboard's shortcuts.
import widgets/shortcuts { Command, Listener }
import ./choice
import ./commands
import ./delete_key
import ./editor
import ./layout
import ./playback
import ./sections

pub type Shortcut = play | step_back | step_on | remove | cancel | undo | redo

pub const all = [
  Command { id: Shortcut.play, label: "Rehearse or pause", keys: "p" },
  Command { id: Shortcut.step_back, label: "One step back", keys: "," },
  Command { id: Shortcut.step_on, label: "One step on", keys: "." },
  Command { id: Shortcut.remove, label: "Remove what was chosen last", keys: "delete" },
  Command { id: Shortcut.cancel, label: "Cancel a drag, or let go of a command", keys: "escape" },
  Command { id: Shortcut.undo, label: "Undo", keys: "mod+z" },
  Command { id: Shortcut.redo, label: "Redo", keys: "mod+shift+z" },
]

var listener = Listener()

pub fn press(event: KeyEvent) {
  shortcut = @listener.press(event, all) else return
  match shortcut {
    :play => if sections.current.has_timeline { playback.play_or_pause() }
    :step_back => playback.stop_at(playback.step - 1)
    :step_on => playback.stop_at(playback.step + 1)
    :remove => _ = delete_key.remove_chosen()
    :cancel => cancel()
    :undo => editor.undo()
    :redo => editor.redo()
  }
}

fn cancel() {
  if editor.hold is none { choice.close_dropping_typed() }
  commands.put_back()
  layout.put_back()
}
