// The project that's open, and what the audit makes of it.
import storage
import extra/undo
import ../rules/audit { judge_all, leaks_in_order }
import ../rules/names { FieldNames }
import ../rules/project { Project }
import ../samples/samples { Sample }
import ./saving { save_queue }

live queue = save_queue(
  on.outside_change: hear_other_tab(),
  on.refuse: if value == @sample { forget_history() },
)

// A tab starts on the recording that was opened last, and from then on has its own.
live last_opened = storage.slot("sample", Sample.refund)
pub var sample = @last_opened.value

pub live has_damaged_work = @queue.is_damaged(@sample)
pub live is_saving = @queue.is_saving

var dragged: Project? = none
var history = undo.History<Project>.new(max_steps: 200)

// The project as it is without the drag that's under way.
pub live settled = @queue.latest(@sample)

pub live project: Project = @dragged else @settled
pub live recording = @project.recording
pub live field_names = FieldNames(@recording)
pub live masks = @project.masks
pub live verdicts = judge_all(@recording, @masks)
pub live leaks = leaks_in_order(@verdicts)
pub live is_dragging = @dragged is not none
pub live can_undo = @history.can_undo()
pub live can_redo = @history.can_redo()

// The project as this tab last left it, which is the one that Undo goes back from.
var last_known = @settled

fn settle(changed: Project, news: Text? = none) {
  // Any change ends a drag, which was begun on a project that's no longer there.
  cancel_drag()
  @queue.add(@sample, @settled, changed, news)
  @last_known = changed
}

fn hear_other_tab() {
  if @settled != @last_known { forget_history() }
}

fn forget_history() {
  cancel_drag()
  @history.clear()
  @last_known = @settled
}

pub fn open(chosen: Sample) {
  if chosen == @sample { return }
  @sample = chosen
  @last_opened.set(chosen)
  forget_history()
}

pub fn start_over() {
  original = @sample.project()
  change(it => it = copy original)
}

// Makes a change as one step of Undo. `news` is shown once it's saved, unless it's dropped.
pub fn change(make_change: fn(edit Project), news: Text? = none) {
  var changed = copy @settled
  make_change(edit changed)
  if changed == @settled { return }
  @history.record(@settled)
  settle(changed, news: news)
}

pub fn undo_step() {
  var restored = copy @settled
  if @history.undo(edit restored) { settle(restored) }
}

pub fn redo_step() {
  var restored = copy @settled
  if @history.redo(edit restored) { settle(restored) }
}

pub fn begin_drag() { @dragged = @settled }
pub fn cancel_drag() { @dragged = none }

// Shows and audits all that the drag has done since it began, without keeping it yet.
pub fn drag(make_change: fn(edit Project)) {
  if not @is_dragging { return }
  var changed = copy @settled
  make_change(edit changed)
  @dragged = changed
}

pub fn finish_drag() {
  outcome = @dragged else return
  cancel_drag()
  change(it => it = copy outcome)
}
