// The recording that's open, and the edits to it. Each is a step of Undo, and is queued for saving.
import storage
import extra/undo
import ../rules/project { Project }
import ../samples/samples { Sample }
import ./drag
import ./saving { save_queue }

const most_undo_steps = 200

// A tab starts on the recording that was opened last, and from then on has its own.
live last_opened = storage.slot("sample", Sample.refund)
pub var sample = @last_opened.value

live queue = save_queue(
  on.outside_change: if @latest != @undoes_from { forget_history() },
  on.refuse: if value == @sample { forget_history() },
)

// The project after the latest edit, by this tab or another. A drag isn't an edit until it's over.
pub live latest = @queue.latest(@sample)
pub live is_saving = @queue.is_saving
pub live has_damaged_work = @queue.is_damaged(@sample)

var history = undo.History<Project>.new(max_steps: most_undo_steps)
pub live can_undo = @history.can_undo()
pub live can_redo = @history.can_redo()

// The project as this tab last left it. If another has changed it since, Undo would erase that.
var undoes_from = @latest

// Makes a change as one step of Undo. `news` is shown once it's saved, unless it's dropped.
pub fn change(make_change: fn(edit Project), news: Text? = none) {
  var changed = copy @latest
  make_change(edit changed)
  if changed == @latest { return }
  @history.record(@latest)
  show_and_queue(changed, news: news)
}

pub fn undo_step() {
  var restored = copy @latest
  if @history.undo(edit restored) { show_and_queue(restored) }
}

pub fn redo_step() {
  var restored = copy @latest
  if @history.redo(edit restored) { show_and_queue(restored) }
}

pub fn start_over() {
  original = @sample.project()
  change(it => it = copy original)
}

pub fn open(chosen: Sample) {
  if chosen == @sample { return }
  @sample = chosen
  @last_opened.set(chosen)
  forget_history()
}

fn show_and_queue(changed: Project, news: Text? = none) {
  // Any change ends a drag, which was begun on a project that's no longer there.
  drag.cancel()
  @queue.add(@sample, @latest, changed, news)
  @undoes_from = changed
}

fn forget_history() {
  drag.cancel()
  @history.clear()
  @undoes_from = @latest
}
