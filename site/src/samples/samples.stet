// The recordings that the page comes with.
import json { Json }
import ../rules/mask { Mask }
import ../rules/project { Project }
import ../rules/recording { MockWindow, Pose, Recording }
import ../rules/rect { KeyRect, Rect }
import ../rules/span { Span }
import ../rules/track { Track }
import ./apps { App }

pub table Sample | title: Str            | summary: Str {
  refund         | "Refunding an order"  | "Masked by hand, and almost right"
  api_key        | "Rotating an API key" | "A terminal that jumps, with no masks yet"
  spammer        | "Banning a spammer"   | "A list that scrolls as it's dragged, with no masks yet"
  blank          | "Your own recording"  | "An empty desktop to put windows on"
}

pub Sample is Json

pub fn Sample.project(self) -> Project {
  (frames, windows) = match self {
    :refund => (300, refund_windows())
    :api_key => (240, api_key_windows())
    :spammer => (240, spammer_windows())
    :blank => (300, List<MockWindow>())
  }

  recording = Recording { title: @title, frames, windows }
  Project(recording, if self == :refund { refund_masks() } else { [] })
}

fn span(first: Size, last: Size) -> Span { Span { first, last } }

// Each move is a frame, the window's x and y on that frame, and how far it's scrolled.
fn path(moves: [(Int, Int, Int, Int)]) -> Track<Pose> {
  var track = Track(moves[0].0, Pose { x: 0, y: 0 })
  for (frame, x, y, scroll) in moves { track.set(frame, Pose { x, y, scroll }) }
  track
}

fn refund_windows() -> List<MockWindow> {
  [
    App.help_desk.window(1, span(0, 299), path([(40, 48, 56, 0), (85, 48, 56, 144)])),
    App.chat.window(2, span(20, 299), path([(130, 556, 40, 0), (170, 470, 270, 0)])),
    App.notice.window(3, span(200, 239), path([(200, 96, 272, 0)])),
  ]
}

// These have the slips that people make: too few keyframes for a scroll, a mask that comes back a
// frame late, one that's left behind when its window moves, and a field that was overlooked.
fn refund_masks() -> List<Mask> {
  careful = [(40, 0), (49, 14), (55, 37), (70, 106), (76, 129), (85, 144)]
  hasty = [(40, 0), (85, 144)]
  [
    Mask {
      id: 1,
      name: "Name mask",
      span: span(0, 299),
      path: rising(Rect(155, 275, 148, 34), careful),
    },
    Mask {
      id: 2,
      name: "Email mask",
      span: span(0, 299),
      path: rising(Rect(155, 349, 202, 30), hasty),
    },
    Mask {
      id: 3,
      name: "Card mask",
      span: span(40, 199),
      path: rising(Rect(155, 455, 193, 34), careful),
    },
    Mask {
      id: 4,
      name: "Card mask 2",
      span: span(241, 299),
      path: Track(241, Rect(155, 311, 193, 34)),
    },
    Mask {
      id: 5,
      name: "Phone mask",
      span: span(20, 150),
      path: Track(20, Rect(663, 115, 157, 34)),
    },
  ]
}

// Each step is a frame, and how far up the box has moved by then.
fn rising(box: Rect, steps: [(Int, Int)]) -> Track<KeyRect> {
  var track = Track.new<KeyRect>(steps[0].0, box)
  for (frame, rise) in steps { track.set(frame, box.moved(0, -rise)) }
  track
}

fn api_key_windows() -> List<MockWindow> {
  jumps = [(39, 40, 60, 0), (40, 40, 60, 72), (179, 40, 60, 72), (180, 40, 60, 144)]
  drags = [(70, 500, 280, 0), (105, 120, 150, 0), (135, 120, 150, 0), (170, 500, 40, 0)]
  [
    App.terminal.window(1, span(0, 239), path(jumps)),
    App.settings.window(2, span(0, 239), path(drags)),
  ]
}

// One notice closes a frame before the next one opens.
fn spammer_windows() -> List<MockWindow> {
  moves = [(20, 60, 50, 0), (70, 440, 170, 90), (100, 440, 170, 176), (150, 260, 110, 176)]
  [
    App.members.window(1, span(0, 239), path(moves)),
    App.notice.window(2, span(170, 199), path([(170, 310, 266, 0)])),
    MockWindow {
      ..App.notice.window(3, span(201, 239), path([(201, 310, 250, 0)])),
      title: "Notice 2",
    },
  ]
}
