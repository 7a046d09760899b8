// Checks the audit against a picture that it has no part in. test/painting.sh runs these tests.
import test_tabs { browser_only }
import ../rules/audit { exposed }
import ../rules/project { Project }
import ../rules/recording { Field, MockWindow, Row }
import ../rules/rect { Rect }
import ../rules/region
import ../rules/scenes { frames, recording_of, still_mask }
import ../samples/samples { Sample }
import ./screenshots { Screenshots, full_size, half_hidden, labeled, photograph }

with test_tabs, Screenshots = process("./screenshots.py")

// As posted, the audit itself says which pieces of a private field to draw. So here nothing is
// private, and the picture has to find what shows by painting each thing over the last. The boxes
// of the fields in `erased` are left out.
fn made_public(take project: Project, erased: [Field]) -> Project {
  fields = project.recording.private_fields()
  project.change_windows(windows => {
    for field in fields {
      edit row = windows[field.window].rows[field.row]
      row = Row { label: "", value: if erased.has(field) { "" } else { row.value } }
    }
  })

  project
}

// The pixels that change when some fields are erased are just those that the audit gives for them.
fn expect_painted_as_audited(name: Str, project: Project, frame: Int, fields: [Field]) {
  stages = photograph(name, made_public(project, []), frame, [full_size])
  expect photograph("{name}-erased", made_public(project, fields), frame, [full_size]) == stages
  painted = Screenshots.differences("{name}-0", "{name}-erased-0", stages[0])
  audited = fields.flat_map(field => exposed(project.recording, project.masks, field, frame))
  strays = painted.count(pixel => not audited.any(piece => piece.has(pixel)))
  expect (name, painted.size, strays) == (name, region.area(audited), 0)
}

// One window's field could stand in for another's that's under it, so each has its own turn.
fn expect_each_window_painted_as_audited(name: Str, project: Project, frame: Int) {
  for at in 0..project.recording.windows.size {
    fields = project.recording.private_fields().filter(field => field.window == at)
    if not fields.is_empty() {
      expect_painted_as_audited("{name}-{at}", project, frame, fields)
    }
  }
}

test "painting a frame leaves just the pixels of each field that the audit calls exposed" {
  browser_only()
  set_time_limit(120s)
  (sample, frame) = each((Sample.refund, 220), (Sample.api_key, 90), (Sample.spammer, 200))
  expect_each_window_painted_as_audited("painted-{sample.name}", sample.project(), frame)
}

// Three windows whose fields show differently in each order that's tried. Two are marked on one
// frame.
fn marked_pile() -> Project {
  var windows: List<MockWindow> = [labeled("A", 0, 0), labeled("B", 60, 46), labeled("C", 70, 56)]
  for (at, frame) in [(0, 2), (1, 2), (0, 4), (2, 6)] { windows[at].bring_to_front(frame) }
  Project(recording_of(windows), [])
}

test "painting and the audit go by the same marks" {
  browser_only()
  set_time_limit(120s)
  frame = each(2, 4, 6)
  expect_each_window_painted_as_audited("marked-{frame}", marked_pile(), frame)
}

test "painting agrees with the audit for each way that a field can be cut off" {
  browser_only()
  set_time_limit(120s)
  project = Project(half_hidden(), [still_mask(Rect(112, 44, 20, 24), frames(0, 0))])
  expect_painted_as_audited("painted", project, 0, half_hidden().private_fields())
}
