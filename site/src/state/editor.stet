// The project as it's shown, with any drag that's under way, and what the audit makes of it.
import ../rules/audit { judge_all, leaks_in_order }
import ../rules/names { FieldNames }
import ../rules/project { Project }
import ./drag
import ./edits

pub live project: Project = drag.preview else edits.latest
pub live recording = @project.recording
pub live field_names = FieldNames(@recording)
pub live masks = @project.masks
pub live verdicts = judge_all(@recording, @masks)
pub live leaks = leaks_in_order(@verdicts)
