// Where the work is kept in the browser's storage.
import storage
import ../rules/project { Project }
import ../samples/samples { Sample }
import ./work { Work, read_work }

// Work is kept in :unsent, which outlasts a crash. Until there's some there, what an earlier
// release left in :local stands in.
pub helper work_slots(on.outside_change) {
  live earlier =
    storage.slot("work", Work {}, from_text: read_work, on.outside_change: on.outside_change())

  live current = storage.slot(
    "work",
    @earlier.value,
    from_text: read_work,
    area: :unsent,
    on.outside_change: on.outside_change(),
  )

  pub fn project(sample: Sample) -> Project { @current.value.project(sample) }

  // Either the saved text can't be read at all, or what it has for this recording was set aside.
  pub fn is_damaged(sample: Sample) -> Bool {
    @current.is_unreadable
      or (@current.found is none and @earlier.is_unreadable)
      or @current.value.is_damaged(sample)
  }

  // Returns false, and keeps what's there, if another tab has saved something in place of `before`.
  pub fn replace(sample: Sample, before: Project, after: Project) -> Bool {
    @current.change(newest => {
      if newest.project(sample) != before { return false }
      newest.set(sample, after)
      true
    })
  }
}
