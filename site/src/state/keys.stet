// The keyboard shortcuts.
import widgets/shortcuts
import ./edits
import ./masks
import ./playhead
import ./pointer
import ./selection

pub table Shortcut | label: Str                 | keys: Str {
  play             | "Play or pause"            | "k"
  back             | "Previous frame"           | "left"
  forward          | "Next frame"               | "right"
  far_back         | "Back ten frames"          | "shift+left"
  far_forward      | "Forward ten frames"       | "shift+right"
  next_leak        | "Next leak"                | "n"
  add_mask         | "Add a mask"               | "m"
  delete_mask      | "Delete the selected mask" | "delete"
  cancel           | "Call off a drag"          | "escape"
  undo             | "Undo"                     | "mod+z"
  redo             | "Redo"                     | "mod+shift+z"
  help             | "Help"                     | "?"
}

pub const commands: List<shortcuts.Command<Shortcut>> =
  Shortcut.all.map(id => shortcuts.Command { id, label: id.label, keys: id.keys })

pub var shows_help = false
var listener = shortcuts.Listener()

pub fn show_help(is_shown: Bool) { @shows_help = is_shown }

pub fn press(event: KeyEvent) {
  shortcut = @listener.press(event, commands) else return
  match shortcut {
    :play => playhead.toggle()
    :back => playhead.step(-1)
    :forward => playhead.step(1)
    :far_back => playhead.step(-10)
    :far_forward => playhead.step(10)
    :next_leak => selection.open_next_leak()
    :add_mask => masks.add()
    :delete_mask => masks.delete()
    :cancel => pointer.cancel()
    :undo => edits.undo_step()
    :redo => edits.redo_step()
    :help => show_help(true)
  }
}
