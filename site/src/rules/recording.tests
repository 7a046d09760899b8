import ./scenes { played_stack, recording_of, window_at }

type Early = Int where 0 <= it <= 4

// The marks may be in any order, or repeated, as in saved work that was written by hand.
test "the order on a frame is the one that playing up to it leaves" (
  marks: [List<Early>; 4],
  frame: Early,
) {
  recording = recording_of(marks.map(own => MockWindow {
    ..window_at(0, 0),
    marks: own.map(mark => Frame(mark)),
  }))

  stack = played_stack(recording, frame)
  expect recording.stack(frame) == stack
  for i, one in stack {
    for j, other in stack { expect recording.is_in_front(one, other, frame) == (i > j) }
  }
}

test "a window has one mark to a frame, and they're kept in order" {
  var window = window_at(0, 0)
  for frame in [7, 2, 7, 5] { window.bring_to_front(frame) }
  expect window.marks == [2, 5, 7]
  window.remove_mark(5)
  expect window.marks == [2, 7]
}
