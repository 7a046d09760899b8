// The project that's open, and what the audit makes of it.
import ../rules/audit { judge_all, leaks_in_order }
import ../samples/samples { Sample }

pub var project = Sample.refund.project()

pub live recording = @project.recording
pub live masks = @project.masks
pub live verdicts = judge_all(@recording, @masks)
pub live leaks = leaks_in_order(@verdicts)
