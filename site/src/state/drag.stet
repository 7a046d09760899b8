// A drag is shown and audited as it goes, and becomes one edit when it's finished.
import ../rules/project { Project }
import ./edits

// The project as it would be if the drag were finished now.
pub var preview: Project? = none
pub live is_under_way = @preview is not none

pub fn begin() { @preview = edits.latest }
pub fn cancel() { @preview = none }

// `make_change` does all that the drag has done since it began.
pub fn show(make_change: fn(edit Project)) {
  if not @is_under_way { return }
  var changed = copy edits.latest
  make_change(edit changed)
  @preview = changed
}

pub fn finish() {
  outcome = @preview else return
  cancel()
  edits.change(it => it = copy outcome)
}
