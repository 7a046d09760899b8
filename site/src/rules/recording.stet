// A mock screen recording: windows that move and scroll, with rows of text that may be private.
import json { Json }
import ./ids { HasId }
import ./rect { Offset, Pixel, Rect }
import ./span { Frame, Span, max_frames }
import ./track { Keyframe, Track }

pub const screen = Rect(0, 0, 960, 540)

// The stage draws from these same measures, so what's checked is what's shown.
pub const title_height = 32
pub const letter_width = 9
pub const text_inset = 6
const row_height = 36
const value_height = 24
const value_indent = 112
const top_margin = 12

pub type Look = form | chat | terminal | notice

// A row with no value is a heading.
pub data Row { label: Text, value: Text = "", is_private: Bool = false }

// Where a window's top left corner is, and how far down its rows are scrolled.
pub data Pose { x: Offset, y: Offset, scroll: Offset = 0 }

pub data MockWindow {
  key id: Int,
  title: Text,
  look: Look,
  width: Offset,
  height: Offset,
  rows: List<Row>,
  span: Span,
  path: Track<Pose>,
  // The frames on which it's brought to the front.
  marks: List<Frame> = [],
}

pub MockWindow is HasId {
  fn own_id(self) -> Int { @id }
}

// What a window is, before it has an id or a place in a recording.
pub data Blueprint { title: Text, look: Look, width: Offset, height: Offset, rows: List<Row> }

pub fn Blueprint.window(self, id: Int, span: Span, take path: Track<Pose>) -> MockWindow {
  MockWindow {
    id,
    title: @title,
    look: @look,
    width: @width,
    height: @height,
    rows: @rows,
    span,
    path,
  }
}

// The windows are listed from back to front, as they are until one is brought to the front.
pub data Recording { title: Text, frames: Size, windows: List<MockWindow> }
  where 0 < frames <= max_frames

pub Recording is Json

// A row of a window, by their positions in their lists.
pub data Field { window: Size, row: Size }

pub fn Recording.whole(self) -> Span { Span { first: 0, last: @frames - 1 } }

pub spec fn Recording.is_private(self, field: Field) -> Bool {
  field.window < @windows.size
    and field.row < @windows[field.window].rows.size
    and @windows[field.window].rows[field.row].is_private
}

pub fn Recording.private_fields(self) -> List<Field> {
  claim every field: Field { result.has(field) == @is_private(field) }
  claim result.all_distinct(field => field)

  var fields = List<Field>()
  for window in 0..@windows.size {
    invariant every field in fields { field.window < window }

    for row in 0..@windows[window].rows.size {
      if @windows[window].rows[row].is_private { fields.push(Field { window, row }) }
    }
  }

  fields
}

pub fn Recording.label(self, field: Field) -> Text { @windows[field.window].rows[field.row].label }

pub fn MockWindow.pose_at(self, frame: Int) -> Pose { pose_on(@path, frame) }

// Unlike masks, windows speed up and slow down, as they do under a real hand. That's why a mask
// that's right at both ends of a scroll can still leak in the middle.
pub fn pose_on(path: Track<Pose>, frame: Int) -> Pose {
  // A window is where its keyframe says, and stands still before the first and after the last.
  claim every key in path.keys {
    if key.frame == frame { result == key.value }
  }

  claim if path.keys.first() is some(first) and frame < first.frame { result == first.value }
  claim if path.keys.last() is some(last) and frame > last.frame { result == last.value }

  claim every i in 1..path.keys.size {
    if path.keys[i - 1].frame < frame < path.keys[i].frame {
      is_on_the_way(result, path.keys[i - 1], path.keys[i], frame)
    }
  }

  claim never panics
  claim terminates

  (before, after) = path.around(frame)
  (from, to) = (path.keys[before], path.keys[after])
  if before == after { return from.value }

  (step, steps) = (frame - from.frame, to.frame - from.frame)
  Pose {
    x: ease(from.value.x, to.value.x, step, steps),
    y: ease(from.value.y, to.value.y, step, steps),
    scroll: ease(from.value.scroll, to.value.scroll, step, steps),
  }
}

spec fn is_on_the_way(pose: Pose, from: Keyframe<Pose>, to: Keyframe<Pose>, frame: Int) -> Bool {
  (step, steps) = (frame - from.frame, to.frame - from.frame)
  is_eased(pose.x, from.value.x, to.value.x, step, steps)
    and is_eased(pose.y, from.value.y, to.value.y, step, steps)
    and is_eased(pose.scroll, from.value.scroll, to.value.scroll, step, steps)
}

// The value is less than a pixel from the exact curve.
spec fn is_eased(value: Int, from: Int, to: Int, step: Int, steps: Int) -> Bool {
  whole = steps * steps * steps
  done = 3 * step * step * steps - 2 * step * step * step
  -whole < (value - from) * whole - (to - from) * done < whole
}

// This is the curve 3t² − 2t³, in whole numbers.
fn ease(from: Offset, to: Offset, step: Frame, steps: Frame) -> Offset {
  require step < steps
  claim is_eased(result, from, to, step, steps)
  claim never panics

  done = step * step * (3 * steps - 2 * step)
  whole = steps * steps * steps
  prove 0 <= done <= whole
  from + (to - from) * done / whole
}

pub fn MockWindow.outline(self, pose: Pose) -> Rect { Rect(pose.x, pose.y, @width, @height) }

// The part under the title bar, where the rows show.
pub fn MockWindow.viewport(self, pose: Pose) -> Rect {
  Rect { ..@outline(pose), top: pose.y + title_height }
}

// The box round a row's value, wherever that has been scrolled to.
pub fn MockWindow.value_box(self, row: Size, pose: Pose) -> Rect {
  top = pose.y + title_height + top_margin + row * row_height - pose.scroll
  width = @rows[row].value.char_count() * letter_width + 2 * text_inset
  Rect(pose.x + value_indent, top, width, value_height)
}

pub fn MockWindow.max_scroll(self) -> Int {
  max(0, title_height + top_margin + @rows.size * row_height - @height)
}

pub fn MockWindow.bring_to_front(edit self, frame: Frame) {
  if @marks.has(frame) { return }
  @marks.push(frame)
  @marks.sort()
}

pub fn MockWindow.remove_mark(edit self, frame: Int) { @marks.retain(mark => mark != frame) }

// Its latest mark up to this frame, or -1 if it has none yet.
fn MockWindow.latest_mark(self, frame: Int) -> Int {
  claim every mark in @marks { mark > frame or mark <= result }
  claim result == -1 or (result <= frame and @marks.any(mark => mark == result))

  var latest = -1
  for mark in @marks {
    if latest < mark <= frame { latest = mark }
  }

  latest
}

// Whether one window is in front of another on a frame, by their positions in the list.
pub fn Recording.is_in_front(self, one: Size, other: Size, frame: Int) -> Bool {
  claim result == @outranks(one, other, frame)

  (mark, other_mark) = (@windows[one].latest_mark(frame), @windows[other].latest_mark(frame))
  mark > other_mark or (mark == other_mark and one > other)
}

// The positions of the windows on a frame, from back to front.
pub fn Recording.stack(self, frame: Int) -> List<Size> {
  claim every at: Size { result.has(at) == (at < @windows.size) }
  claim every later in 0..result.size {
    every earlier in 0..later { @outranks(result[later], result[earlier], frame) }
  }

  List
    .filled_by(@windows.size, at => Size(at))
    .sorted_by(at => (@windows[at].latest_mark(frame), at))
}

// The later mark so far wins, any mark beats none, and otherwise the list decides.
pub spec fn Recording.outranks(self, one: Int, other: Int, frame: Int) -> Bool {
  @windows[one].was_marked_after(@windows[other], frame)
    or (one > other and not @windows[other].was_marked_after(@windows[one], frame))
}

spec fn MockWindow.was_marked_after(self, other: MockWindow, frame: Int) -> Bool {
  any mark in @marks {
    mark <= frame and (every rival in other.marks { rival < mark or rival > frame })
  }
}

pub spec fn MockWindow.occupies(self, frame: Int, pixel: Pixel) -> Bool {
  @span.has(frame) and @outline(@pose_at(frame)).has(pixel)
}

pub fn Recording.field_box(self, field: Field, frame: Int) -> Rect {
  window = @windows[field.window]
  window.value_box(field.row, window.pose_at(frame))
}

// Whether a pixel of the bare recording, with no masks, shows a part of this field.
pub spec fn Recording.shows(self, field: Field, frame: Int, pixel: Pixel) -> Bool {
  window = @windows.get(field.window) else return false
  if field.row >= window.rows.size { return false }
  pose = window.pose_at(frame)
  screen.has(pixel)
    and window.span.has(frame)
    and window.viewport(pose).has(pixel)
    and window.value_box(field.row, pose).has(pixel)
    and not @is_hidden(field.window, frame, pixel)
}

// A window that's in front of the one at this position has the pixel.
pub spec fn Recording.is_hidden(self, at: Size, frame: Int, pixel: Pixel) -> Bool {
  any front in 0..@windows.size {
    @outranks(front, at, frame) and @windows[front].occupies(frame, pixel)
  }
}
