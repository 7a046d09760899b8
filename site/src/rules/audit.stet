// Finds every pixel of every private field that shows, on every frame.
import ./mask { Mask, is_covered, mask_boxes }
import ./recording { Field, MockWindow, Recording, screen }
import ./rect { Pixel, Rect }
import ./region
import ./span { Span, are_apart, runs }

pub data Leak { field: Field, span: Span }

pub fn Leak.label(self, recording: Recording) -> Text {
  "{recording.label(@field)}, {@span.label()}"
}

pub data Verdict { key field: Field, leaks: List<Span> }

pub fn Verdict.is_safe(self) -> Bool { @leaks.is_empty() }

pub spec fn is_leaking(recording: Recording, masks: [Mask], field: Field, frame: Int) -> Bool {
  any pixel: Pixel {
    recording.shows(field, frame, pixel) and not is_covered(masks, frame, pixel)
  }
}

pub fn judge_all(recording: Recording, masks: [Mask]) -> List<Verdict> {
  claim every field: Field {
    recording.is_private(field) == (any verdict in result { verdict.field == field })
  }

  claim every verdict in result { verdict == judge(recording, masks, verdict.field) }

  recording.private_fields().map(field => judge(recording, masks, field))
}

pub fn judge(recording: Recording, masks: [Mask], field: Field) -> Verdict {
  claim result.field == field

  // A frame is listed just when it leaks, and each leak is listed whole.
  claim every frame in 0..recording.frames {
    is_leaking(recording, masks, field, frame) == (any leak in result.leaks { leak.has(frame) })
  }

  claim every leak in result.leaks { leak.last < recording.frames }
  claim are_apart(result.leaks)

  // Nobody who pauses the video can see any part of a field that was called safe.
  claim if result.is_safe() {
    every frame in 0..recording.frames {
      every pixel: Pixel {
        if recording.shows(field, frame, pixel) { is_covered(masks, frame, pixel) }
      }
    }
  }

  flags = List.filled_by(recording.frames, frame => leaks_on(recording, masks, field, frame))
  Verdict { field, leaks: runs(flags) }
}

fn leaks_on(recording: Recording, masks: [Mask], field: Field, frame: Int) -> Bool {
  claim result == is_leaking(recording, masks, field, frame)

  pieces = exposed(recording, masks, field, frame)
  prove if not pieces.is_empty() { region.has(pieces, pieces[0].corner()) }
  not pieces.is_empty()
}

// The region of a field that someone watching would see on a frame.
pub fn exposed(recording: Recording, masks: [Mask], field: Field, frame: Int) -> List<Rect> {
  claim every pixel: Pixel {
    region.has(result, pixel)
      == (recording.shows(field, frame, pixel) and not is_covered(masks, frame, pixel))
  }

  claim every piece in result { not piece.is_empty() }

  window = recording.windows[field.window]
  if not window.span.has(frame) { return [] }
  pose = window.pose_at(frame)
  in_view = window.value_box(field.row, pose).overlap(window.viewport(pose)).overlap(screen)
  if in_view.is_empty() { return [] }

  in_front = recording.windows[field.window + 1..]
  region.without(in_view, mask_boxes(masks, frame) + outlines(in_front, frame))
}

fn outlines(windows: [MockWindow], frame: Int) -> List<Rect> {
  claim every pixel: Pixel {
    region.has(result, pixel) == (any window in windows { window.occupies(frame, pixel) })
  }

  var boxes = List<Rect>()
  for window in windows {
    if window.span.has(frame) { boxes.push(window.outline(window.pose_at(frame))) }
  }

  boxes
}

// The leaks of all the fields, in the order that they begin.
pub fn leaks_in_order(verdicts: [Verdict]) -> List<Leak> {
  leaks =
    verdicts.flat_map(verdict => verdict.leaks.map(span => Leak { field: verdict.field, span }))
  leaks.sorted_by(leak => leak.span.first)
}

// The most pixels that show on any one frame of a leak, and the first frame with that many.
pub data Peak { frame: Size, pixels: Int }

pub fn peak(recording: Recording, masks: [Mask], leak: Leak) -> Peak {
  var worst = Peak { frame: leak.span.first, pixels: 0 }
  for frame in leak.span.first..=leak.span.last {
    pixels = region.area(exposed(recording, masks, leak.field, frame))
    if pixels > worst.pixels { worst = Peak { frame, pixels } }
  }

  worst
}
