// A mask is an opaque box that's drawn over the recording for a range of frames.
import json { Json }
import ./ids { HasId }
import ./rect { KeyRect, Pixel, Rect }
import ./span { Span }
import ./track { Keyframe, Track }
import ./region

pub data Mask { key id: Int, name: Text, span: Span, path: Track<KeyRect> }

pub Mask is HasId {
  fn own_id(self) -> Int { @id }
}

pub Mask is Json {
  version = 2

  fn upgrade(take old: MaskV1) -> Mask {
    keys = old.path.keys
    var path = Track.new<KeyRect>(keys[0].frame, keys[0].value)
    for key in keys { path.set(key.frame, key.value) }
    Mask { id: old.id, name: old.name, span: old.span, path }
  }
}

// A mask that was saved while a KeyRect could be empty. The page had no way to make one that was.
data MaskV1 { key id: Int, name: Text, span: Span, path: Track<Rect> }
  where path.keys.all(key => KeyRect.of(key.value) is not none)

pub MaskV1 is Json

pub fn Mask.box_at(self, frame: Int) -> KeyRect { box_on(@path, frame) }

// All of its frames and keyframes are in a recording of this length.
pub fn Mask.lies_within(self, frames: Int) -> Bool {
  @span.last < frames and @path.keys.all(key => key.frame < frames)
}

pub fn lie_within(masks: [Mask], frames: Int) -> Bool {
  masks.all(mask => mask.lies_within(frames))
}

pub fn box_on(path: Track<KeyRect>, frame: Int) -> KeyRect {
  // A mask is where its keyframe says, and stands still before the first and after the last.
  claim every key in path.keys {
    if key.frame == frame { result == key.value }
  }

  claim if path.keys.first() is some(first) and frame < first.frame { result == first.value }
  claim if path.keys.last() is some(last) and frame > last.frame { result == last.value }

  claim every i in 1..path.keys.size {
    if path.keys[i - 1].frame < frame < path.keys[i].frame {
      is_on_the_way(result, path.keys[i - 1], path.keys[i], frame)
    }
  }

  claim never panics
  claim terminates

  (from, to) = path.around(frame)
  if from == to { return path.keys[from].value }
  glide(path.keys[from], path.keys[to], frame)
}

// Setting or removing a keyframe moves no box beyond the keyframes next to it.
pub proof fn box_stays(one: Track<KeyRect>, other: Track<KeyRect>, changed: Int, frame: Int) {
  require one.differs_only_on(changed, other) and one.has_key_on_the_way(frame, changed)
  claim box_on(one, frame) == box_on(other, frame)

  (from, to) = one.around(frame)
  (other_from, other_to) = other.around(frame)
  prove identical(one.keys[from], other.keys[other_from])
  prove identical(one.keys[to], other.keys[other_to])
}

pub spec fn Mask.covers(self, frame: Int, pixel: Pixel) -> Bool {
  @span.has(frame) and @box_at(frame).has(pixel)
}

pub spec fn is_covered(masks: [Mask], frame: Int, pixel: Pixel) -> Bool {
  any mask in masks { mask.covers(frame, pixel) }
}

pub fn mask_boxes(masks: [Mask], frame: Int) -> List<Rect> {
  claim every pixel: Pixel { region.has(result, pixel) == is_covered(masks, frame, pixel) }

  var boxes = List<Rect>()
  for mask in masks {
    if mask.span.has(frame) { boxes.push(mask.box_at(frame)) }
  }

  boxes
}

// A mask moves between two keyframes at a steady speed. An edge that falls between two pixels is
// rounded outward, since it's better to hide too much than too little.
fn glide(from: Keyframe<KeyRect>, to: Keyframe<KeyRect>, frame: Int) -> KeyRect {
  require from.frame < frame < to.frame
  claim is_on_the_way(result, from, to, frame)
  claim never panics

  (start, end) = (from.value, to.value)
  (step, steps) = (frame - from.frame, to.frame - from.frame)
  Rect {
    left: start.left + ((end.left - start.left) * step).floor_div(steps),
    top: start.top + ((end.top - start.top) * step).floor_div(steps),
    right: start.right + ((end.right - start.right) * step).ceil_div(steps),
    bottom: start.bottom + ((end.bottom - start.bottom) * step).ceil_div(steps),
  }
}

// Each edge is where a steady speed would put it, or less than a pixel outside that.
spec fn is_on_the_way(
  box: Rect,
  from: Keyframe<KeyRect>,
  to: Keyframe<KeyRect>,
  frame: Int,
) -> Bool {
  (start, end) = (from.value, to.value)
  (step, steps) = (frame - from.frame, to.frame - from.frame)
  0 <= (end.left - start.left) * step - (box.left - start.left) * steps < steps
    and 0 <= (end.top - start.top) * step - (box.top - start.top) * steps < steps
    and 0 <= (box.right - start.right) * steps - (end.right - start.right) * step < steps
    and 0 <= (box.bottom - start.bottom) * steps - (end.bottom - start.bottom) * step < steps
}
