// What a change of the recording's length does to its windows and masks.
import ./mask { Mask, box_on }
import ./recording { MockWindow, Recording, pose_on }
import ./span { Frame, Length, Span, runs }
import ./track { Track }

// The frames up to `last_kept` stay as they are, and any from there to `last` repeat that one.
pub data Resize { last_kept: Frame, last: Frame } where last_kept <= last

pub fn Resize.new(from: Length, to: Length) -> Resize {
  Resize { last_kept: min(from, to) - 1, last: to - 1 }
}

pub fn Resize.keeps(self, span: Span) -> Bool { span.first <= @last_kept }

pub fn Resize.masks(self, masks: [Mask]) -> List<Mask> {
  masks.filter(mask => @keeps(mask.span)).map(mask => @mask(mask))
}

pub fn Resize.recording(self, recording: Recording) -> Recording {
  windows = recording.windows.filter(window => @keeps(window.span)).map(window => @window(window))
  Recording { ..recording, frames: @last + 1, windows }
}

fn Resize.mask(self, mask: Mask) -> Mask {
  Mask { ..mask, span: @span(mask.span), path: @path(mask.path, mask.span, box_on) }
}

fn Resize.window(self, window: MockWindow) -> MockWindow {
  MockWindow {
    ..window,
    span: @span(window.span),
    path: @path(window.path, window.span, pose_on),
    marks: window.marks.filter(mark => mark <= @last_kept),
  }
}

fn Resize.span(self, span: Span) -> Span {
  if span.has(@last_kept) { Span { ..span, last: @last } } else { span }
}

// A move that's cut part way can't just be given a new end, since a window would ease into that,
// and a mask's edges would be rounded in another way. So keyframes are added until no frame
// differs.
fn Resize.path<T: Copy + Equal>(
  self,
  path: Track<T>,
  span: Span,
  value_on: fn(Track<T>, Int) -> T,
) -> Track<T> {
  end = min(span.last, @last_kept)
  var cut = path.up_to(@last_kept)
  loop {
    is_altered = List.filled_by(
      end + 1,
      frame => span.has(frame) and value_on(cut, frame) != value_on(path, frame),
    )
    altered = runs(is_altered)
    if altered.is_empty() { return cut }
    for run in altered {
      frame = if run.last == end { end } else { (run.first + run.last) / 2 }
      cut.set(frame, value_on(path, frame))
    }
  }
}
