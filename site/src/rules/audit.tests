import ./recording { MockWindow, Pose }
import ./scenes { Scene, frames, pin, pin_box, played_stack, recording_of, still_mask, window_at }

fn leaks_of(take windows: List<MockWindow>, masks: [Mask]) -> List<Span> {
  judge(recording_of(windows), masks, pin).leaks
}

test "a mask that fits exactly is enough" {
  expect leaks_of([window_at(0, 0)], [still_mask(pin_box, frames(0, 11))]).is_empty()
}

test "a mask that's a pixel out in any direction leaks" {
  (x, y) = each((111, 44), (113, 44), (112, 43), (112, 45))
  masks = [still_mask(Rect(x, y, 48, 24), frames(0, 11))]
  expect leaks_of([window_at(0, 0)], masks) == [frames(0, 11)]
}

test "one frame between two masks is a leak" {
  masks = [still_mask(pin_box, frames(0, 4)), still_mask(pin_box, frames(6, 10))]
  expect leaks_of([window_at(0, 0)], masks) == [frames(5, 5), frames(11, 11)]
}

test "a window in front hides a field while it's open, and one behind hides nothing" {
  other = MockWindow { ..window_at(100, 20), span: frames(3, 8) }
  expect leaks_of([window_at(0, 0), other], []) == [frames(0, 2), frames(9, 11)]

  behind = recording_of([other, window_at(0, 0)])
  expect judge(behind, [], Field { window: 1, row: 0 }).leaks == [frames(0, 11)]
}

test "a window hides a field from its mark on, until the field's own window has a later one" {
  other = MockWindow { ..window_at(100, 20), marks: [3, 9] }
  recording = recording_of([other, MockWindow { ..window_at(0, 0), marks: [8] }])
  expect judge(recording, [], Field { window: 1, row: 0 }).leaks == [frames(0, 2), frames(8, 8)]
}

test "a field stops leaking once its last row has scrolled under the title bar" {
  // It has 36 pixels to go, and an eased scroll is half done at half time.
  var window = window_at(0, 0)
  window.path.set(10, Pose { x: 0, y: 0, scroll: 72 })
  expect [1, 2, 5, 8].map(frame => window.pose_at(frame).scroll) == [2, 7, 36, 64]
  expect leaks_of([window], []) == [frames(0, 4)]
}

test "only the part of a field that's on the screen can leak" {
  expect exposed(recording_of([window_at(847, 0)]), [], pin, 0) == [Rect(959, 44, 1, 24)]
  expect leaks_of([window_at(848, 0)], []).is_empty()
}

// Paints one pixel from back to front, as a video would be, and says if the field is left on top.
fn is_painted_with(
  recording: Recording,
  masks: [Mask],
  field: Field,
  frame: Int,
  pixel: Pixel,
) -> Bool {
  var is_field = false
  for at in played_stack(recording, frame) {
    window = recording.windows[at]
    pose = window.pose_at(frame)
    if window.span.has(frame) and window.outline(pose).has(pixel) {
      is_field = at == field.window
        and pixel.y >= pose.y + 32
        and window.value_box(field.row, pose).has(pixel)
    }
  }

  is_field and not masks.any(mask => mask.span.has(frame) and mask.box_at(frame).has(pixel))
}

test "the audit agrees with painting each pixel" (scene: Scene, frame: scenes.Frame) {
  (recording, masks) = (scene.recording(), scene.all_masks())
  box = recording.windows[0].value_box(0, recording.windows[0].pose_at(frame)).padded(1)
  var painted = 0
  for x in max(box.left, 0)..min(box.right, 960) {
    for y in max(box.top, 0)..min(box.bottom, 540) {
      if is_painted_with(recording, masks, pin, frame, Pixel { x, y }) { painted += 1 }
    }
  }

  expect region.area(exposed(recording, masks, pin, frame)) == painted
  expect judge(recording, masks, pin).leaks.any(leak => leak.has(frame)) == (painted > 0)
}

test "the list has each private field's leaks, even where two begin together" {
  var window = window_at(0, 0)
  window.rows[1].is_private = true
  late = MockWindow { ..window_at(400, 0), span: frames(3, 3) }
  verdicts = judge_all(recording_of([window, late]), [still_mask(pin_box, frames(1, 10))])
  expect leaks_in_order(verdicts) == [
    Leak { field: pin, span: frames(0, 0) },
    Leak { field: Field { window: 0, row: 1 }, span: frames(0, 11) },
    Leak { field: Field { window: 1, row: 0 }, span: frames(3, 3) },
    Leak { field: pin, span: frames(11, 11) },
  ]
}
