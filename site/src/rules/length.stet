// What a change of the recording's length does to its windows and masks.
import ./audit { is_leaking }
import ./ids { have_own_ids }
import ./mask { Mask, box_on, is_covered, lie_within }
import ./recording { Field, MockWindow, Recording, pose_on }
import ./rect { Pixel }
import ./span { Frame, Length, Span, runs }
import ./track { Track }

// The frames up to `last_kept` stay as they are, and any from there to `last` repeat that one.
pub data Resize { last_kept: Frame, last: Frame } where last_kept <= last

pub fn Resize.new(from: Length, to: Length) -> Resize {
  Resize { last_kept: min(from, to) - 1, last: to - 1 }
}

pub fn Resize.keeps(self, span: Span) -> Bool { span.first <= @last_kept }

pub fn Resize.masks(self, masks: [Mask]) -> List<Mask> {
  claim lie_within(result, @last + 1)
  claim if have_own_ids(masks) { have_own_ids(result) }
  claim every frame in 0..=@last { are_same_masks(result, frame, masks, min(frame, @last_kept)) }

  masks.filter(mask => @keeps(mask.span)).map(mask => @mask(mask))
}

pub fn Resize.recording(self, recording: Recording) -> Recording {
  claim result.frames == @last + 1
  claim every window in result.windows { ends_within(window, @last + 1) }
  claim if have_own_ids(recording.windows) { have_own_ids(result.windows) }
  claim if have_own_ids(recording.windows) {
    every frame in 0..=@last {
      are_same_windows(result, frame, recording, min(frame, @last_kept))
    }
  }

  windows = recording.windows.filter(window => @keeps(window.span)).map(window => @window(window))
  Recording { ..recording, frames: @last + 1, windows }
}

fn Resize.mask(self, mask: Mask) -> Mask {
  proved require @keeps(mask.span)
  claim result.id == mask.id and result.lies_within(@last + 1)
  claim every frame in 0..=@last { is_same_mask(result, frame, mask, min(frame, @last_kept)) }

  Mask { ..mask, span: @span(mask.span), path: @path(mask.path, mask.span, box_on) }
}

fn Resize.window(self, window: MockWindow) -> MockWindow {
  proved require @keeps(window.span)
  claim result.id == window.id and ends_within(result, @last + 1)
  claim every frame in 0..=@last {
    is_same_window(result, frame, window, min(frame, @last_kept))
  }

  MockWindow {
    ..window,
    span: @span(window.span),
    path: @path(window.path, window.span, pose_on),
    marks: window.marks.filter(mark => mark <= @last_kept),
  }
}

fn Resize.span(self, span: Span) -> Span {
  if span.has(@last_kept) { Span { ..span, last: @last } } else { span }
}

// A move that's cut part way can't just be given a new end, since a window would ease into that,
// and a mask's edges would be rounded in another way. So keyframes are added until no frame
// differs.
fn Resize.path<T: Copy + Equal>(
  self,
  path: Track<T>,
  span: Span,
  value_on: fn(Track<T>, Int) -> T,
) -> Track<T> {
  spec last_shown = min(span.last, @last_kept)
  claim every key in result.keys { key.frame <= @last_kept }
  claim every frame in span.first..=last_shown { value_on(result, frame) == value_on(path, frame) }

  // No keyframe is added unless a frame would change without one.
  claim identical(result, path.up_to(@last_kept))
    or (any frame in span.first..=last_shown {
      value_on(path.up_to(@last_kept), frame) != value_on(path, frame)
    })

  end = min(span.last, @last_kept)
  var cut = path.up_to(@last_kept)
  loop {
    is_altered = List.filled_by(
      end + 1,
      frame => span.has(frame) and value_on(cut, frame) != value_on(path, frame),
    )
    altered = runs(is_altered)
    if altered.is_empty() { return cut }
    for run in altered {
      frame = if run.last == end { end } else { (run.first + run.last) / 2 }
      cut.set(frame, value_on(path, frame))
    }
  }
}

// The rest of this file says when a frame, `now`, is the same as one from before, `then`.

pub spec fn ends_within(window: MockWindow, frames: Int) -> Bool {
  window.span.last < frames
    and window.path.keys.all(key => key.frame < frames)
    and window.marks.all(mark => mark < frames)
}

spec fn is_same_mask(after: Mask, now: Int, before: Mask, then: Int) -> Bool {
  after.id == before.id
    and after.span.has(now) == before.span.has(then)
    and (not after.span.has(now) or after.box_at(now) == before.box_at(then))
}

pub spec fn are_same_masks(after: [Mask], now: Int, before: [Mask], then: Int) -> Bool {
  (every mask in after {
    any was in before { is_same_mask(mask, now, was, then) }
  })
    and (every was in before {
      not was.span.has(then) or (any mask in after { is_same_mask(mask, now, was, then) })
    })
}

spec fn is_same_window(after: MockWindow, now: Int, before: MockWindow, then: Int) -> Bool {
  identical(after, MockWindow { ..before, span: after.span, path: after.path, marks: after.marks })
    and after.span.has(now) == before.span.has(then)
    and (not after.span.has(now) or after.pose_at(now) == before.pose_at(then))
    and (every mark: Frame {
      (after.marks.has(mark) and mark <= now) == (before.marks.has(mark) and mark <= then)
    })
}

// The same windows are open, in the same places and the same order.
pub spec fn are_same_windows(after: Recording, now: Int, before: Recording, then: Int) -> Bool {
  (every window in after.windows {
    any was in before.windows { is_same_window(window, now, was, then) }
  })
    and (every was in before.windows {
      not was.span.has(then)
        or (any window in after.windows { is_same_window(window, now, was, then) })
    })
    and are_in_one_order(after.windows, before.windows)
}

spec fn are_in_one_order(after: [MockWindow], before: [MockWindow]) -> Bool {
  every i, one in after {
    every j, other in after {
      every k, one_was in before {
        every l, other_was in before {
          if one.id == one_was.id and other.id == other_was.id { (i < j) == (k < l) }
        }
      }
    }
  }
}

// A window may have a new position in the list, so it's found by its id.
pub spec fn are_same_leaks(
  after: Recording,
  masks: [Mask],
  now: Int,
  before: Recording,
  old_masks: [Mask],
  then: Int,
) -> Bool {
  every field: Field {
    every was: Field {
      if after.is_private(field)
          and before.is_private(was)
          and field.row == was.row
          and after.windows[field.window].id == before.windows[was.window].id {
        is_leaking(after, masks, field, now) == is_leaking(before, old_masks, was, then)
      }
    }
  }
}

pub proof fn the_same_fields_leak(
  after: Recording,
  masks: [Mask],
  now: Int,
  before: Recording,
  old_masks: [Mask],
  then: Int,
) {
  require are_same_windows(after, now, before, then) and are_same_masks(masks, now, old_masks, then)
  require have_own_ids(before.windows)
  claim are_same_leaks(after, masks, now, before, old_masks, then)

  prove every pixel: Pixel {
    is_covered(masks, now, pixel) == is_covered(old_masks, then, pixel)
  }

  prove every at in 0..after.windows.size {
    every was in 0..before.windows.size {
      every pixel: Pixel {
        if after.windows[at].id == before.windows[was].id {
          after.is_hidden(at, now, pixel) == before.is_hidden(was, then, pixel)
        }
      }
    }
  } by {
    is_hidden_alike(after, at, now, before, was, then, pixel)
  }
}

proof fn is_hidden_alike(
  after: Recording,
  at: Size,
  now: Int,
  before: Recording,
  was: Size,
  then: Int,
  pixel: Pixel,
) {
  require are_same_windows(after, now, before, then) and have_own_ids(before.windows)
  require at < after.windows.size and was < before.windows.size
  require after.windows[at].id == before.windows[was].id
  claim after.is_hidden(at, now, pixel) == before.is_hidden(was, then, pixel)

  prove every front in 0..after.windows.size {
    every old_front in 0..before.windows.size {
      if is_same_window(after.windows[front], now, before.windows[old_front], then) {
        after.outranks(front, at, now) == before.outranks(old_front, was, then)
      }
    }
  }
}
