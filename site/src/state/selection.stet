// What the moderator is looking at.
import ../rules/audit { Leak, peak }
import ../rules/mask { Mask }
import ../rules/recording { MockWindow }
import ../samples/samples { Sample }
import ./editor
import ./edits
import ./playhead

pub table Panel | title: Str {
  leaks         | "Leaks"
  masks         | "Masks"
  recording     | "Recording"
}

pub var panel = Panel.leaks
var mask_id: Int? = none
var window_id: Int? = none
var chosen_leak: Leak? = editor.leaks.last_where(leak => leak.span.has(playhead.frame))

// A leak stops being open once an edit has closed it or changed its frames.
pub live leak: Leak? = if @panel == :leaks {
  editor.leaks.first_where(found => found == @chosen_leak)
} else {
  none
}

pub live mask: Mask? = if @panel == :masks { editor.project.mask(@mask_id) } else { none }

pub live window: MockWindow? = if @panel == :recording {
  editor.project.window(@window_id)
} else {
  none
}

pub fn open_leak(chosen: Leak) {
  @panel = :leaks
  @chosen_leak = chosen
  playhead.seek(peak(editor.recording, editor.masks, chosen).frame)
}

pub fn open_next_leak() {
  if editor.leaks.is_empty() { return }
  next = editor.leaks.find_where(found => found == @leak).map(at => at + 1) else 0
  open_leak(editor.leaks[next % editor.leaks.size])
}

pub fn close_leak() { @chosen_leak = none }

pub fn show_panel(chosen: Panel) { @panel = chosen }

pub fn choose_mask(id: Int?) {
  @mask_id = id
  if id is not none { @panel = :masks }
}

pub fn choose_window(id: Int?) { @window_id = id }

pub fn open_sample(sample: Sample) {
  edits.open(sample)
  playhead.seek(0)
  choose_mask(none)
  choose_window(none)
  close_leak()
  @panel = if editor.recording.windows.is_empty() { :recording } else { :leaks }
}
