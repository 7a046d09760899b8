// The project that's open, and what the audit makes of it.
import extra/undo
import ../rules/audit { judge_all, leaks_in_order }
import ../rules/project { Project }
import ../samples/samples { Sample }

pub var project = Sample.refund.project()
var history = undo.History<Project>.new(max_steps: 200)

pub live recording = @project.recording
pub live masks = @project.masks
pub live verdicts = judge_all(@recording, @masks)
pub live leaks = leaks_in_order(@verdicts)
pub live can_undo = @history.can_undo()
pub live can_redo = @history.can_redo()

// Makes a change as one step of Undo.
pub fn change(make_change: fn(edit Project)) {
  var changed = copy @project
  make_change(edit changed)
  if changed == @project { return }
  @history.record(@project)
  @project = changed
}

pub fn undo_step() { @history.undo(edit @project) }
pub fn redo_step() { @history.redo(edit @project) }
