// Edits to the mock recording itself.
import extra/sortable
import widgets/toasts
import ../rules/recording { MockWindow, Pose }
import ../rules/revision { Revision }
import ../rules/track { Track }
import ../samples/apps { App }
import ./editor
import ./edits
import ./playhead
import ./selection

// Each new window is set off from the last, so that it doesn't hide that one exactly.
pub fn add(app: App) {
  id = (editor.recording.windows.map(window => window.id).max() else 0) + 1
  cascade = 24 * (id % 5)
  var window = app.window(
    id,
    editor.recording.whole(),
    Track(playhead.frame, Pose { x: 160 + cascade, y: 24 + cascade }),
  )
  var number = id
  while editor.recording.windows.any(other => other.title == window.title) {
    window.title = "{app.title} {number}"
    number += 1
  }

  edits.change(project => project.change_windows(all => all.push(window)))
  selection.choose_window(id)
}

pub fn delete() {
  id = selection.window?.id else return
  selection.choose_window(none)
  edits.change(project => project.change_windows(all => all.retain(window => window.id != id)))
}

// The list that was rearranged has the front window first, and the recording has it last.
pub fn restack(move: sortable.Move<Int>) {
  var front_first = editor.recording.windows.reversed()
  move.apply(edit front_first, window => window.id)
  edits.change(project => project.change_windows(all => all = front_first.reversed()))
}

// Changes the window that's selected.
pub fn change(make_change: fn(edit MockWindow)) {
  id = selection.window?.id else return
  edits.change(project => project.change_window(id, make_change))
}

// Makes an edit to the selected window, or says why it can't be made.
pub fn revise(revision: Revision) {
  id = selection.window?.id else return
  var revised = copy edits.latest
  revised.revise_window(id, revision) catch refusal {
    toasts.show(refusal.reason, kind: :warning)
    return
  }

  edits.change(project => project = copy revised)
}

// Gives the selected window a keyframe at the playhead.
pub fn place(pose: Pose) {
  frame = playhead.frame
  change(window => window.path.set(frame, pose))
}
