// An edit shows at once, and waits in a queue to be saved until the tab has heard from the others.
import browser
import widgets/toasts
import ../rules/project { Project }
import ../samples/samples { Sample }
import ./other_tabs
import ./slots { work_slots }

// `asked_at` is the time of the press that made the edit. `news` is shown once it has been saved.
data Unsaved { sample: Sample, before: Project, after: Project, asked_at: F64, news: Text? }

// `on.refuse` says which recording has lost its unsaved edits to another tab's work.
pub helper save_queue(on.outside_change, on.refuse: Sample) {
  live saved = work_slots(on.outside_change: on.outside_change())
  var unsaved = List<Unsaved>()
  pub live is_saving = not @unsaved.is_empty()

  // A recording's project after its latest edit, whether or not that has been saved yet.
  pub fn latest(sample: Sample) -> Project {
    @unsaved.last_where(it => it.sample == sample)?.after else @saved.project(sample)
  }

  pub fn is_damaged(sample: Sample) -> Bool { @saved.is_damaged(sample) }

  pub fn add(sample: Sample, before: Project, after: Project, news: Text?) {
    @unsaved.push(Unsaved { sample, before, after, asked_at: other_tabs.pressed_at, news })
    save_in_turn()
  }

  action save_in_turn() {
    skip if running

    while @is_saving {
      await other_tabs.catch_up()
      save_oldest()
    }
  }

  // A tab that's leaving can't wait. It saves at once if that's safe, or else the browser asks.
  task save_before_leaving {
    window.on_beforeunload(leaving => {
      oldest = @unsaved.first() else return
      if other_tabs.may_be_behind(oldest.asked_at, leaving.time_stamp) {
        return leaving.prevent_default()
      }

      while @is_saving { save_oldest() }
    })

    await until false
  }

  // If another tab has changed the recording meanwhile, the edit is dropped, with those that built
  // on it, since saving it would erase that work.
  fn save_oldest() {
    oldest = @unsaved.first() else return
    is_kept = @saved.replace(oldest.sample, oldest.before, oldest.after)
    _ = @unsaved.remove(0)
    if not is_kept {
      @unsaved.retain(later => later.sample != oldest.sample)
      on.refuse(oldest.sample)
      toasts.show(
        "Another tab has changed this recording. Look it over, and try again.",
        kind: :warning,
      )
    } else if oldest.news is some(news) {
      toasts.show(news, kind: :success)
    }
  }
}
