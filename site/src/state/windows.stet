// Edits to the mock recording itself.
import extra/sortable
import widgets/toasts
import ../rules/recording { MockWindow, Pose }
import ../rules/revision { Revision }
import ../samples/apps { App }
import ./editor
import ./edits
import ./playhead
import ./selection

pub fn add(app: App) {
  frame = playhead.frame
  edits.change(project => project.add_window(frame, app.blueprint()))
  selection.choose_window(editor.recording.windows.last()?.id)
}

pub fn delete() {
  id = selection.window?.id else return
  selection.choose_window(none)
  edits.change(project => project.remove_window(id))
}

// The list that was rearranged has the front window first, and the recording has it last.
pub fn restack(move: sortable.Move<Int>) {
  var front_first = editor.recording.windows.reversed()
  move.apply(edit front_first, window => window.id)
  edits.change(project => project.change_windows(all => all = front_first.reversed()))
}

// Changes the window that's selected.
pub fn change(make_change: fn(edit MockWindow)) {
  id = selection.window?.id else return
  edits.change(project => project.change_window(id, make_change))
}

// Makes an edit to the selected window, or says why it can't be made.
pub fn revise(revision: Revision) {
  id = selection.window?.id else return
  var revised = copy edits.latest
  revised.revise_window(id, revision) catch refusal {
    toasts.show(refusal.reason, kind: :warning)
    return
  }

  edits.change(project => project = copy revised)
}

// Gives the selected window a keyframe at the playhead.
pub fn place(pose: Pose) {
  frame = playhead.frame
  change(window => window.path.set(frame, pose))
}
