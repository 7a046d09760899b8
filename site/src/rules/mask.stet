// A mask is an opaque box that's drawn over the recording for a range of frames.
import json { Json }
import ./rect { Pixel, Rect }
import ./span { Span }
import ./track { Keyframe, Track }

pub data Mask { key id: Int, name: Text, span: Span, path: Track<Rect> }
pub Mask is Json

pub fn Mask.box_at(self, frame: Int) -> Rect {
  (from, to) = @path.around(frame)
  glide(@path.keys[from], @path.keys[to], frame)
}

pub spec fn Mask.covers(self, frame: Int, pixel: Pixel) -> Bool {
  @span.has(frame) and @box_at(frame).has(pixel)
}

pub spec fn is_covered(masks: [Mask], frame: Int, pixel: Pixel) -> Bool {
  any mask in masks { mask.covers(frame, pixel) }
}

// A mask moves between two keyframes at a steady speed. An edge that falls between two pixels is
// rounded outward, since it's better to hide too much than too little.
pub fn glide(from: Keyframe<Rect>, to: Keyframe<Rect>, frame: Int) -> Rect {
  (start, end) = (from.value, to.value)
  step: Int = frame - from.frame
  steps: Int = to.frame - from.frame
  if steps <= 0 { return start }

  Rect {
    left: start.left + ((end.left - start.left) * step).floor_div(steps),
    top: start.top + ((end.top - start.top) * step).floor_div(steps),
    right: start.right + ((end.right - start.right) * step).ceil_div(steps),
    bottom: start.bottom + ((end.bottom - start.bottom) * step).ceil_div(steps),
  }
}

pub fn unused_id(masks: [Mask]) -> Int {
  claim every mask in masks { mask.id != result }

  (masks.max_by(mask => mask.id)?.id else 0) + 1
}
