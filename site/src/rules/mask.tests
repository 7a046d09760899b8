fn sliding_mask() -> Mask {
  var path: Track<KeyRect> = Track(10, Rect(0, 100, 20, 20))
  path.set(13, Rect(10, 90, 20, 20))
  Mask { id: 1, name: "Mask", span: Span { first: 0, last: 20 }, path }
}

test "a mask stands still before its first keyframe and after its last" {
  expect sliding_mask().box_at(each(0, 10)) == Rect(0, 100, 20, 20)
  expect sliding_mask().box_at(each(13, 20)) == Rect(10, 90, 20, 20)
}

test "edges are rounded outward, whichever way the mask moves" {
  expect sliding_mask().box_at(11) == Rect { left: 3, top: 96, right: 24, bottom: 117 }
}

test "a keyframe goes in its place, and replaces one on the same frame" {
  var path = Track(10, 1)
  for (frame, value) in [(20, 2), (5, 3), (10, 4)] { path.set(Size(frame), value) }
  expect path.keys.map(key => "{key.frame}={key.value}") == ["5=3", "10=4", "20=2"]
}

test "the last keyframe can't be removed" {
  var path = sliding_mask().path
  path.remove(10)
  path.remove(13)
  expect path.keys.map(key => key.frame) == [13]
}

test "pinning a mask where it already is uncovers nothing" (x: i8, y: i8, width: u8) {
  var mask = sliding_mask()
  mask.path.set(20, Rect(x, y, Int(width) + 1, 5))
  pinned_frame = each(Size(12), 14, 17)
  var pinned = copy mask
  pinned.path.set(pinned_frame, mask.box_at(pinned_frame))
  for frame in 0..=20 { expect pinned.box_at(frame).encloses(mask.box_at(frame)) }
}

test "a keyframe's box has at least one pixel" {
  (width, height) = each((0, 5), (5, 0), (-5, 5), (5, -5), (-5, -5))
  expect KeyRect.of(Rect(10, 10, width, height)) is none
  expect KeyRect.of(Rect(-10, -10, 1, 1)) is not none
}
