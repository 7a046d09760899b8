// The project that's open, and what the audit makes of it.
import storage
import extra/undo
import widgets/toasts
import ../rules/audit { judge_all, leaks_in_order }
import ../rules/names { FieldNames }
import ../rules/project { Project }
import ../samples/samples { Sample }
import ./work { Work, read_work }

// Work is kept in :unsent, which outlasts a crash. Until there's some there, what an earlier
// release left in :local stands in.
live earlier =
  storage.slot("work", Work {}, from_text: read_work, on.outside_change: hear_other_tab())

live work = storage.slot(
  "work",
  @earlier.value,
  from_text: read_work,
  area: :unsent,
  on.outside_change: hear_other_tab(),
)

// A tab starts on the recording that was opened last, and from then on has its own.
live last_opened = storage.slot("sample", Sample.refund)
pub var sample = @last_opened.value

pub live is_unreadable = @work.is_unreadable
  or (@work.found is none and @earlier.is_unreadable)
  or @work.value.is_damaged(@sample)

var dragged: Project? = none
var history = undo.History<Project>.new(max_steps: 200)

// The project as it is without the drag that's under way.
pub live settled: Project = @work.value.project(@sample)
pub live project: Project = @dragged else @settled
pub live recording = @project.recording
pub live field_names = FieldNames(@recording)
pub live masks = @project.masks
pub live verdicts = judge_all(@recording, @masks)
pub live leaks = leaks_in_order(@verdicts)
pub live is_dragging = @dragged is not none
pub live can_undo = @history.can_undo()
pub live can_redo = @history.can_redo()

// The project as this tab last left it, which is the one that Undo goes back from.
var last_known = @settled

// A tab that was frozen may have missed another's save. Its change is then dropped, since saving it
// would erase that work, and this returns false.
fn settle(changed: Project) -> ignorable Bool {
  // Any change ends a drag, which was begun on a project that's no longer there.
  cancel_drag()
  (edited_sample, seen) = (@sample, @settled)
  is_kept = @work.change(newest => {
    if newest.project(edited_sample) != seen { return false }
    newest.edited[edited_sample] = changed
    true
  })

  if is_kept {
    @last_known = changed
  } else {
    forget_history()
    toasts.show(
      "Another tab has changed this recording. Look it over, and try again.",
      kind: :warning,
    )
  }

  is_kept
}

fn hear_other_tab() {
  if @settled != @last_known { forget_history() }
}

fn forget_history() {
  cancel_drag()
  @history.clear()
  @last_known = @settled
}

pub fn open(chosen: Sample) {
  if chosen == @sample { return }
  @sample = chosen
  @last_opened.set(chosen)
  forget_history()
}

pub fn start_over() {
  original = @sample.project()
  change(it => it = copy original)
}

// Makes a change as one step of Undo. Returns false if it was dropped.
pub fn change(make_change: fn(edit Project)) -> ignorable Bool {
  var changed = copy @settled
  make_change(edit changed)
  if changed == @settled { return true }
  @history.record(@settled)
  settle(changed)
}

pub fn undo_step() {
  var restored = copy @settled
  if @history.undo(edit restored) { settle(restored) }
}

pub fn redo_step() {
  var restored = copy @settled
  if @history.redo(edit restored) { settle(restored) }
}

pub fn begin_drag() { @dragged = @settled }
pub fn cancel_drag() { @dragged = none }

// Shows and audits all that the drag has done since it began, without keeping it yet.
pub fn drag(make_change: fn(edit Project)) {
  if not @is_dragging { return }
  var changed = copy @settled
  make_change(edit changed)
  @dragged = changed
}

pub fn finish_drag() {
  outcome = @dragged else return
  cancel_drag()
  change(it => it = copy outcome)
}
