// What the moderator is looking at.
import ../rules/audit { Leak, peak }
import ./editor
import ./playhead

var chosen_leak: Leak? = editor.leaks.last_where(leak => leak.span.has(playhead.frame))

// A leak stops being open once an edit has closed it or changed its frames.
pub live leak: Leak? = editor.leaks.first_where(found => found == @chosen_leak)

pub fn open_leak(chosen: Leak) {
  @chosen_leak = chosen
  playhead.seek(peak(editor.recording, editor.masks, chosen).frame)
}

pub fn close_leak() { @chosen_leak = none }
