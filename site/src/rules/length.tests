import ./audit { exposed }
import ./mask { mask_boxes }
import ./project { Project }
import ./recording { Pose }
import ./rect { Rect }
import ./scenes { Scene, frames, pin_box, recording_of, still_mask, window_at }

// The open windows from back to front, the masks, and what leaks.
fn look_at(project: Project, frame: Int) -> (List<(Int, Pose)>, List<Rect>, List<Rect>) {
  recording = project.recording
  windows = recording.stack(frame).map(at => recording.windows[at])
  (
    windows.filter(window => window.span.has(frame)).map(it => (it.id, it.pose_at(frame))),
    mask_boxes(project.masks, frame),
    recording.private_fields().flat_map(field => exposed(recording, project.masks, field, frame)),
  )
}

fn resized(take project: Project, length: Length) -> Project {
  project.set_length(length)
  project
}

fn expect_same_frames(before: Project, after: Project) {
  length = after.recording.frames
  for frame in 0..length {
    expect look_at(after, frame) == look_at(before, min(frame, before.recording.frames - 1))
  }

  for window in after.recording.windows {
    expect window.span.last < length
    expect (window.path.frames() + window.marks).all(frame => frame < length)
  }
}

test "kept frames stay as they were, and new ones repeat the last" (scene: Scene) {
  before = Project(scene.recording(), scene.all_masks())
  for length in 1..=14 {
    after = resized(before, length)
    expect after.recording.frames == length
    expect_same_frames(before, after)
    expect_same_frames(after, resized(after, 16))
    for mask in after.masks {
      expect before.masks[mask.id - 1].path.keys.all(
        key => key.frame >= length or mask.path.keys.has(key)
      )
    }

    gone = 4 - after.masks.size - after.recording.windows.size
    expect before.lost_at_length(length).size == gone
  }

  expect resized(resized(before, 1800), 12) == before
}

test "a long move is cut part way" {
  var project = resized(Project(recording_of([window_at(0, 0)]), []), 1800)
  (across, down) = each((3, 0), (700, -333))
  project.change_window(1, window => window.path.set(1799, Pose { x: across, y: down }))
  project.add_mask(0, pin_box)
  project.change_mask(1, mask => mask.path.set(1799, pin_box.moved(across, down)))
  after = resized(project, each(900, 1799))
  expect_same_frames(project, after)
}

// The keyframes of a mask that moves from frame 2 to frame 10, once it's cut to frames 0 to 5.
fn keys_after_cut(span: Span, across: Int) -> List<Frame> {
  var mask = Mask { ..still_mask(pin_box, span), path: Track(2, pin_box) }
  mask.path.set(10, pin_box.moved(across, 0))
  resized(Project(recording_of([]), [mask]), 6).masks[0].path.frames()
}

test "keyframes are added only where a frame would change" {
  expect keys_after_cut(frames(0, 11), 0) == [2]
  expect keys_after_cut(frames(0, 2), 80) == [2]
  expect keys_after_cut(frames(0, 11), 80) == [2, 5]
}

test "a window that was saved by hand with a move past the end stands still when lengthened" {
  var window = MockWindow { ..window_at(0, 0), span: frames(0, 50), marks: [15] }
  window.path.set(30, Pose { x: 300, y: 0 })
  before = Project(recording_of([window, MockWindow { ..window_at(90, 0), id: 2 }]), [])
  expect_same_frames(before, resized(before, 40))
}
