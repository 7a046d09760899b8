// Frames, and ranges of them. Frames count from 0, as they do in video tools.

pub const frames_a_second = 30
pub const max_frames = 60 * frames_a_second

pub type Frame = Int where 0 <= it < max_frames
pub type Length = Int where 0 < it <= max_frames

// A range of frames, which includes both of its ends.
pub data Span { first: Size, last: Size } where first <= last

pub fn Span.has(self, frame: Int) -> Bool { @first <= frame <= @last }
pub fn Span.length(self) -> Int { @last - @first + 1 }

// Moving one end past the other takes that one along.
pub fn Span.starting_on(self, first: Size) -> Span { Span { first, last: max(first, @last) } }
pub fn Span.ending_on(self, last: Size) -> Span { Span { first: min(@first, last), last } }

// The two overlap, or one begins on the frame after the other ends.
pub spec fn Span.touches(self, other: Span) -> Bool {
  @first <= other.last + 1 and other.first <= @last + 1
}

pub fn Span.joined(self, other: Span) -> Span {
  Span { first: min(@first, other.first), last: max(@last, other.last) }
}

pub fn Span.label(self) -> Text {
  if @first == @last { "frame {@first}" } else { "frames {@first}–{@last}" }
}

// The unbroken runs of frames whose flag is set.
pub fn runs(flags: [Bool]) -> List<Span> {
  claim every frame in 0..flags.size {
    flags[frame] == (any run in result { run.has(frame) })
  }

  claim every run in result { run.last < flags.size }
  claim are_apart(result)

  var found = List<Span>()
  var start: Size = 0
  for frame, is_set in flags {
    // The frames before `start` are accounted for, and those since are a run that hasn't ended.
    invariant every run in found { run.last < start }
    invariant every done in 0..start {
      flags[done] == (any run in found { run.has(done) })
    }

    invariant every waiting in start..frame { flags[waiting] }
    invariant start == frame or (frame < flags.size and flags[frame])

    if not is_set {
      start = frame + 1
    } else if frame + 1 == flags.size or not flags[frame + 1] {
      found.push(Span { first: start, last: frame })
      start = frame + 1
    }
  }

  found
}

// The spans are in order, with at least one frame between each and the next.
pub spec fn are_apart(spans: [Span]) -> Bool {
  every later in 0..spans.size {
    every earlier in 0..later { spans[earlier].last + 1 < spans[later].first }
  }
}
