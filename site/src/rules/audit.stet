// Finds every pixel of every private field that shows, on every frame.
import ./mask { Mask, is_covered, mask_boxes }
import ./names { FieldNames }
import ./recording { Field, Recording, screen }
import ./rect { Pixel, Rect }
import ./region
import ./span { Span, are_apart, runs }

pub data Leak { field: Field, span: Span }

pub fn Leak.label(self, names: FieldNames) -> Text { "{names.of(@field)}, {@span.label()}" }

pub data Verdict { key field: Field, leaks: List<Span> }

pub fn Verdict.is_safe(self) -> Bool { @leaks.is_empty() }

pub spec fn is_leaking(recording: Recording, masks: [Mask], field: Field, frame: Int) -> Bool {
  any pixel: Pixel {
    recording.shows(field, frame, pixel) and not is_covered(masks, frame, pixel)
  }
}

// The field shows on every frame of the leak, which stops being so once a part of it is closed.
pub spec fn Leak.is_open(self, recording: Recording, masks: [Mask]) -> Bool {
  every frame in @span.first..=@span.last { is_leaking(recording, masks, @field, frame) }
}

pub fn judge_all(recording: Recording, masks: [Mask]) -> List<Verdict> {
  claim every field: Field {
    recording.is_private(field) == (any verdict in result { verdict.field == field })
  }

  claim every verdict in result { verdict == judge(recording, masks, verdict.field) }
  claim are_tidy(result)

  recording.private_fields().map(field => judge(recording, masks, field))
}

pub fn judge(recording: Recording, masks: [Mask], field: Field) -> Verdict {
  claim result.field == field

  // A frame is listed just when it leaks, and each leak is listed whole.
  claim every frame in 0..recording.frames {
    is_leaking(recording, masks, field, frame) == (any leak in result.leaks { leak.has(frame) })
  }

  claim every leak in result.leaks { leak.last < recording.frames }
  claim are_apart(result.leaks)

  // Nobody who pauses the video can see any part of a field that was called safe.
  claim if result.is_safe() {
    every frame in 0..recording.frames {
      every pixel: Pixel {
        if recording.shows(field, frame, pixel) { is_covered(masks, frame, pixel) }
      }
    }
  }

  flags = List.filled_by(recording.frames, frame => leaks_on(recording, masks, field, frame))
  Verdict { field, leaks: runs(flags) }
}

// The first run of leaking frames from this one on, without looking any further.
pub fn next_leak(recording: Recording, masks: [Mask], field: Field, from: Size) -> Span? {
  claim every frame in from..(result?.first else recording.frames) {
    not is_leaking(recording, masks, field, frame)
  }

  claim if result is some(span) {
    from <= span.first
      and span.last < recording.frames
      and Leak { field, span }.is_open(recording, masks)
  }

  var first = from
  while first < recording.frames and not leaks_on(recording, masks, field, first) { first += 1 }
  if first >= recording.frames { return none }

  var last = first
  while last + 1 < recording.frames and leaks_on(recording, masks, field, last + 1) { last += 1 }
  Span { first, last }
}

fn leaks_on(recording: Recording, masks: [Mask], field: Field, frame: Int) -> Bool {
  claim result == is_leaking(recording, masks, field, frame)

  pieces = exposed(recording, masks, field, frame)
  prove if not pieces.is_empty() { region.has(pieces, pieces[0].corner()) }
  not pieces.is_empty()
}

// The region of a field that someone watching would see on a frame.
pub fn exposed(recording: Recording, masks: [Mask], field: Field, frame: Int) -> List<Rect> {
  claim every pixel: Pixel {
    region.has(result, pixel)
      == (recording.shows(field, frame, pixel) and not is_covered(masks, frame, pixel))
  }

  claim every piece in result { not piece.is_empty() }
  claim every piece in result { recording.field_box(field, frame).encloses(piece) }

  window = recording.windows[field.window]
  if not window.span.has(frame) { return [] }
  pose = window.pose_at(frame)
  in_view = window.value_box(field.row, pose).overlap(window.viewport(pose)).overlap(screen)
  if in_view.is_empty() { return [] }

  in_front = outlines_in_front(recording, field.window, frame)
  region.without(in_view, mask_boxes(masks, frame) + in_front)
}

// The open windows that are in front of the one at this position.
pub fn outlines_in_front(recording: Recording, at: Size, frame: Int) -> List<Rect> {
  require at < recording.windows.size
  claim every pixel: Pixel {
    region.has(result, pixel) == recording.is_hidden(at, frame, pixel)
  }

  var boxes = List<Rect>()
  for front, window in recording.windows {
    if window.span.has(frame) and recording.is_in_front(front, at, frame) {
      boxes.push(window.outline(window.pose_at(frame)))
    }
  }

  boxes
}

// The leaks of all the fields, in the order that they begin.
pub fn leaks_in_order(verdicts: [Verdict]) -> List<Leak> {
  claim every leak: Leak { result.has(leak) == is_listed(verdicts, leak) }
  claim every i in 1..result.size { result[i - 1].span.first <= result[i].span.first }
  claim if are_tidy(verdicts) { are_separate(result) }

  var leaks = List<Leak>()
  for at, verdict in verdicts {
    invariant every leak: Leak { leaks.has(leak) == is_listed(verdicts[..at], leak) }
    invariant if are_tidy(verdicts) { are_separate(leaks) }

    leaks.append(verdict.leaks.map(span => Leak { field: verdict.field, span }))
  }

  leaks.sorted_by(leak => leak.span.first)
}

spec fn is_listed(verdicts: [Verdict], leak: Leak) -> Bool {
  any verdict in verdicts { verdict.field == leak.field and verdict.leaks.has(leak.span) }
}

// No field has two verdicts, or two leaks that touch.
spec fn are_tidy(verdicts: [Verdict]) -> Bool {
  verdicts.all_distinct(verdict => verdict.field)
    and (every verdict in verdicts { are_apart(verdict.leaks) })
}

// No leak is listed twice, or in two parts.
spec fn are_separate(leaks: [Leak]) -> Bool {
  every i, one in leaks {
    every j, other in leaks { i == j or one.is_apart_from(other) }
  }
}

spec fn Leak.is_apart_from(self, other: Leak) -> Bool {
  @field != other.field or @span.last + 1 < other.span.first or other.span.last + 1 < @span.first
}

// The list has just the frames on which a private field shows, with one entry for each run of them.
pub spec fn are_the_leaks(leaks: [Leak], recording: Recording, masks: [Mask]) -> Bool {
  is_exact = every field: Field {
    every frame in 0..recording.frames {
      (recording.is_private(field) and is_leaking(recording, masks, field, frame))
        == (any leak in leaks { leak.field == field and leak.span.has(frame) })
    }
  }

  is_exact and are_separate(leaks) and (every leak in leaks { leak.span.last < recording.frames })
}

// This is the list that the page shows, that the JSON gives and that the export's warning counts.
pub proof fn the_list_is_exact(recording: Recording, masks: [Mask]) {
  require judge_all(recording, masks) returns _
  require leaks_in_order(judge_all(recording, masks)) returns _
  claim are_the_leaks(leaks_in_order(judge_all(recording, masks)), recording, masks)

  verdicts = judge_all(recording, masks)
  prove every verdict in verdicts {
    every span in verdict.leaks {
      leaks_in_order(verdicts).has(Leak { field: verdict.field, span })
    }
  }
}

// The most pixels that show on any one frame of a leak, and the first frame with that many.
pub data Peak { frame: Size, pixels: Int }

pub fn peak(recording: Recording, masks: [Mask], leak: Leak) -> Peak {
  var worst = Peak { frame: leak.span.first, pixels: 0 }
  for frame in leak.span.first..=leak.span.last {
    pixels = region.area(exposed(recording, masks, leak.field, frame))
    if pixels > worst.pixels { worst = Peak { frame, pixels } }
  }

  worst
}
