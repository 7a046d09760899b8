// Small recordings for the tests of the rules, made by hand and generated.
import ./mask { Mask }
import ./recording { Field, MockWindow, Pose, Recording, Row }
import ./rect { Rect }
import ./span { Span }
import ./track { Track }

pub const pin = Field { window: 0, row: 0 }

// Where that field is while its window is in the screen's corner.
pub const pin_box = Rect(112, 44, 48, 24)

pub fn frames(first: Size, last: Size) -> Span { Span { first, last } }

pub fn window_at(x: Int, y: Int) -> MockWindow {
  MockWindow {
    id: 1,
    title: "Account",
    look: :form,
    width: 200,
    height: 100,
    rows: [
      Row { label: "PIN", value: "1234", is_private: true },
      Row { label: "Plan", value: "Pro" },
    ],
    span: frames(0, 11),
    path: Track(0, Pose { x, y }),
  }
}

pub fn recording_of(take windows: List<MockWindow>) -> Recording {
  Recording { title: "Test", frames: 12, windows }
}

// Plays a recording from its start, and lifts each window to the top as its mark comes up. Returns
// the windows' positions, from back to front.
pub fn played_stack(recording: Recording, frame: Int) -> List<Size> {
  var stack = List.filled_by(recording.windows.size, at => Size(at))
  for now in 0..=frame {
    for at, window in recording.windows {
      if window.marks.any(mark => mark == now) {
        stack.retain(other => other != at)
        stack.push(at)
      }
    }
  }

  stack
}

pub fn still_mask(box: Rect, span: Span) -> Mask {
  Mask { id: 1, name: "Mask 1", span, path: Track(0, box) }
}

// The numbers are small, so that generated windows, fields and masks often meet.
pub type Frame = Int where 0 <= it <= 11
pub type Shift = Int where -40 <= it <= 40
pub data Move { frame: Frame, x: Shift, y: Shift, extra: Shift }
pub data Motion { ends: (Frame, Frame)?, moves: [Move; 3] }
pub data Scene { window: Motion, front: Motion, masks: [Motion; 2], marks: [[Frame?; 2]; 2] }

fn Motion.span(self) -> Span {
  (one, other) = @ends else return frames(0, 11)
  frames(min(one, other), max(one, other))
}

fn Motion.window(self, id: Int, x: Int, y: Int) -> MockWindow {
  var window = MockWindow { ..window_at(x, y), id, span: @span() }
  for move in @moves {
    window.path.set(move.frame, Pose { x: x + move.x, y: y + move.y, scroll: move.extra })
  }

  window
}

fn Motion.mask(self, id: Int) -> Mask {
  var mask = Mask { ..still_mask(Rect(12, 24, 48, 24), @span()), id }
  for move in @moves {
    mask.path.set(move.frame, Rect(12 + move.x, 24 + move.y, 48 + move.extra, 24))
  }

  mask
}

pub fn Scene.recording(self) -> Recording {
  var windows: List<MockWindow> = [@window.window(1, -100, -20), @front.window(2, 40, 30)]
  for at, marks in @marks {
    for frame in marks.filter_map(mark => mark) { windows[at].bring_to_front(frame) }
  }

  recording_of(windows)
}

pub fn Scene.all_masks(self) -> List<Mask> { [@masks[0].mask(1), @masks[1].mask(2)] }
