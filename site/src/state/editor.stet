// The project that's open, and what the audit makes of it.
import browser
import storage
import extra/undo
import widgets/toasts
import ../rules/audit { judge_all, leaks_in_order }
import ../rules/names { FieldNames }
import ../rules/project { Project }
import ../samples/samples { Sample }
import ./work { Work, read_work }

// Work is kept in :unsent, which outlasts a crash. Until there's some there, what an earlier
// release left in :local stands in.
live earlier =
  storage.slot("work", Work {}, from_text: read_work, on.outside_change: hear_other_tab())

live work = storage.slot(
  "work",
  @earlier.value,
  from_text: read_work,
  area: :unsent,
  on.outside_change: hear_other_tab(),
)

// A tab starts on the recording that was opened last, and from then on has its own.
live last_opened = storage.slot("sample", Sample.refund)
pub var sample = @last_opened.value

pub live is_unreadable = @work.is_unreadable
  or (@work.found is none and @earlier.is_unreadable)
  or @work.value.is_damaged(@sample)

var dragged: Project? = none
var history = undo.History<Project>.new(max_steps: 200)

// An edit shows at once, and is saved a moment later. `seen` is the project that it was made on.
data Unsaved { sample: Sample, seen: Project, changed: Project, asked_at: F64, news: Text? }

// When a key or a pointer was last pressed, in milliseconds. A frozen tab hears of it much later.
var pressed_at = 0.0
var unsaved = List<Unsaved>()
pub live is_saving = not @unsaved.is_empty()

// The project as it is without the drag that's under way.
pub live settled: Project =
  @unsaved.last_where(it => it.sample == @sample)?.changed else @work.value.project(@sample)

pub live project: Project = @dragged else @settled
pub live recording = @project.recording
pub live field_names = FieldNames(@recording)
pub live masks = @project.masks
pub live verdicts = judge_all(@recording, @masks)
pub live leaks = leaks_in_order(@verdicts)
pub live is_dragging = @dragged is not none
pub live can_undo = @history.can_undo()
pub live can_redo = @history.can_redo()

// The project as this tab last left it, which is the one that Undo goes back from.
var last_known = @settled

fn settle(changed: Project, news: Text? = none) {
  // Any change ends a drag, which was begun on a project that's no longer there.
  cancel_drag()
  @unsaved.push(Unsaved { sample: @sample, seen: @settled, changed, asked_at: @pressed_at, news })
  @last_known = changed
  save_in_turn()
}

action save_in_turn() {
  skip if running

  while @is_saving {
    await catch_up()
    save_oldest()
  }
}

// A tab reads its own copy of the storage, which gets other tabs' saves only between its tasks, and
// may take a few to get them all. So this waits for a run of turns in which nothing held the tab
// up. It asks less each time, so that a slow device gets to save too.
fn catch_up() {
  var allowed = 10ms
  while not await turns_fit_in(allowed) { allowed = allowed * 2 }
}

// Gives up as soon as it's late, since on a slow device each turn is costly.
fn turns_fit_in(allowed: Duration) -> Bool {
  began = Clock.monotonic()
  for _ in 0..10 {
    await sleep(0s)
    if Clock.monotonic() - began > allowed { return false }
  }

  true
}

// A tab that's leaving can't wait. It saves what was asked for just now. If it has been busy since,
// it may have missed another's save, so the browser asks.
task save_before_leaving {
  // A key that's pressed with nothing focused is sent again as a copy, which has a later time.
  window.on_keydown(press => if press.is_trusted { @pressed_at = press.time_stamp }, capture: true)
  window.on_pointerup(press => @pressed_at = press.time_stamp, capture: true)
  window.on_click(press => @pressed_at = press.time_stamp, capture: true)
  window.on_beforeunload(leaving => {
    oldest = @unsaved.first() else return
    if leaving.time_stamp - oldest.asked_at > 100.0 { return leaving.prevent_default() }
    while @is_saving { save_oldest() }
  })

  await until false
}

// If another tab has changed the recording meanwhile, the edit is dropped, with those that built on
// it, since saving it would erase that work.
fn save_oldest() {
  oldest = @unsaved.first() else return
  is_kept = @work.change(newest => {
    if newest.project(oldest.sample) != oldest.seen { return false }
    newest.set(oldest.sample, oldest.changed)
    true
  })

  _ = @unsaved.remove(0)
  if not is_kept {
    @unsaved.retain(later => later.sample != oldest.sample)
    if oldest.sample == @sample { forget_history() }
    toasts.show(
      "Another tab has changed this recording. Look it over, and try again.",
      kind: :warning,
    )
  } else if oldest.news is some(news) {
    toasts.show(news, kind: :success)
  }
}

fn hear_other_tab() {
  if @settled != @last_known { forget_history() }
}

fn forget_history() {
  cancel_drag()
  @history.clear()
  @last_known = @settled
}

pub fn open(chosen: Sample) {
  if chosen == @sample { return }
  @sample = chosen
  @last_opened.set(chosen)
  forget_history()
}

pub fn start_over() {
  original = @sample.project()
  change(it => it = copy original)
}

// Makes a change as one step of Undo. `news` is shown once it's saved, unless it's dropped.
pub fn change(make_change: fn(edit Project), news: Text? = none) {
  var changed = copy @settled
  make_change(edit changed)
  if changed == @settled { return }
  @history.record(@settled)
  settle(changed, news: news)
}

pub fn undo_step() {
  var restored = copy @settled
  if @history.undo(edit restored) { settle(restored) }
}

pub fn redo_step() {
  var restored = copy @settled
  if @history.redo(edit restored) { settle(restored) }
}

pub fn begin_drag() { @dragged = @settled }
pub fn cancel_drag() { @dragged = none }

// Shows and audits all that the drag has done since it began, without keeping it yet.
pub fn drag(make_change: fn(edit Project)) {
  if not @is_dragging { return }
  var changed = copy @settled
  make_change(edit changed)
  @dragged = changed
}

pub fn finish_drag() {
  outcome = @dragged else return
  cancel_drag()
  change(it => it = copy outcome)
}
