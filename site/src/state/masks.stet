// The moderator's own edits to the masks.
import ../rules/mask { Mask }
import ../rules/rect { Rect }
import ./editor
import ./edits
import ./playhead
import ./selection

pub fn add() {
  frame = playhead.frame
  edits.change(project => project.add_mask(frame, Rect(380, 250, 200, 40)))
  selection.choose_mask(editor.masks.last()?.id)
}

pub fn delete() {
  id = selection.mask?.id else return
  selection.choose_mask(none)
  edits.change(project => project.remove_mask(id))
}

// Changes the mask that's selected.
pub fn change(make_change: fn(edit Mask)) {
  id = selection.mask?.id else return
  edits.change(project => project.change_mask(id, make_change))
}

// Gives the selected mask a keyframe at the playhead.
pub fn place(box: Rect) {
  frame = playhead.frame
  change(mask => mask.path.set(frame, box))
}
