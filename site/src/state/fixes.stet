// The fixes on offer for the leak that's open.
import ../rules/fix { Fix }
import ../rules/propose { propose }
import ./editor
import ./edits
import ./selection

var pointed_at: Fix? = none

pub live proposals: List<Fix> = if selection.leak is some(leak) {
  propose(editor.recording, editor.masks, leak)
} else {
  []
}

// The one that's outlined on the stage and in the timeline.
pub live previewed: Fix? =
  @proposals.get(@proposals.find_where(found => found == @pointed_at) else 0)

pub fn preview(proposal: Fix) { @pointed_at = proposal }

pub fn accept_one(proposal: Fix) { edits.change(project => project.accept(proposal)) }

pub fn accept_all() {
  count = editor.leaks.size
  edits.change(project => project.fix_all(), news: "Closed {count.with_noun("leak", "leaks")}.")
}
