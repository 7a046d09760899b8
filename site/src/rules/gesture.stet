// What dragging on the stage does to a project.
import ./mask { Mask }
import ./project { Project }
import ./recording { MockWindow, Pose, Recording }
import ./rect { Pixel, Rect }
import ./span { Frame }

// The parts of a box that can be held, and the edges that each one moves.
pub table Grip | left: Bool | top: Bool | right: Bool | bottom: Bool | cursor: Literal {
  top_left     | true       | true      | false       | false        | "nwse-resize"
  top_right    | false      | true      | true        | false        | "nesw-resize"
  bottom_left  | true       | false     | false       | true         | "nesw-resize"
  bottom_right | false      | false     | true        | true         | "nwse-resize"
  body         | true       | true      | true        | true         | "move"
}

pub const corners: List<Grip> = [:top_left, :top_right, :bottom_left, :bottom_right]

pub fn Grip.handle(self, box: Rect) -> Rect {
  Rect(if @left { box.left } else { box.right }, if @top { box.top } else { box.bottom }, 0, 0)
    .padded(5)
}

// A corner stops short of the opposite one, so the box never turns inside out.
fn Grip.pull(self, box: Rect, across: Int, down: Int) -> Rect {
  claim box.is_empty() or not result.is_empty()

  if self == :body { return box.moved(across, down) }
  var pulled = box
  if @left { pulled.left = min(box.left + across, box.right - 1) }
  if @top { pulled.top = min(box.top + down, box.bottom - 1) }
  if @right { pulled.right = max(box.right + across, box.left + 1) }
  if @bottom { pulled.bottom = max(box.bottom + down, box.top + 1) }
  pulled
}

pub type Gesture =
  | draw_mask
  | pull_mask(id: Int, grip: Grip)
  | move_window(id: Int)
  | scroll_window(id: Int)
  | miss

pub fn Gesture.cursor(self) -> Literal {
  match self {
    :draw_mask => "crosshair"
    :pull_mask(_, grip) => grip.cursor
    :move_window(_) => "move"
    :scroll_window(_) => "ns-resize"
    :miss => "default"
  }
}

// The selected mask has first claim on a press, so that it can be reached under another.
pub fn mask_gesture(masks: [Mask], selected: Mask?, frame: Int, pixel: Pixel) -> Gesture {
  if selected is some(mask) and mask.span.has(frame) {
    box = mask.box_at(frame)
    corner = corners.first_where(grip => grip.handle(box).padded(4).has(pixel))
    if corner is not none or box.has(pixel) { return :pull_mask(mask.id, corner else :body) }
  }

  under = masks.find_last_where(mask => mask.span.has(frame) and mask.box_at(frame).has(pixel))
  if under is some(at) { :pull_mask(masks[at].id, :body) } else { :draw_mask }
}

const scroll_bar_width = 18

pub fn window_gesture(recording: Recording, frame: Int, pixel: Pixel) -> Gesture {
  for at in reverse recording.stack(frame) {
    window = recording.windows[at]
    pose = window.pose_at(frame)
    if not (window.span.has(frame) and window.outline(pose).has(pixel)) { continue }
    viewport = window.viewport(pose)
    scroll_bar = Rect { ..viewport, left: viewport.right - scroll_bar_width }
    is_scroll = window.max_scroll() > 0 and scroll_bar.has(pixel)
    return if is_scroll { :scroll_window(window.id) } else { :move_window(window.id) }
  }

  :miss
}

pub fn Gesture.apply(self, edit project: Project, frame: Frame, from: Pixel, to: Pixel) {
  (across, down) = (to.x - from.x, to.y - from.y)
  match self {
    :draw_mask => {
      box = Rect(min(from.x, to.x), min(from.y, to.y), across.abs(), down.abs())
      if not box.is_empty() { project.add_mask(frame, box) }
    }
    :pull_mask(id, grip) => project.change_mask(id, mask => {
      mask.path.set(frame, grip.pull(mask.box_at(frame), across, down))
    })
    :move_window(id) => project.change_window(id, window => {
      pose = window.pose_at(frame)
      window.path.set(frame, Pose { ..pose, x: pose.x + across, y: pose.y + down })
    })
    :scroll_window(id) => project.change_window(id, window => pull_thumb(edit window, frame, down))
    :miss => {}
  }
}

fn pull_thumb(edit window: MockWindow, frame: Frame, down: Int) {
  pose = window.pose_at(frame)
  (height, most) = (window.viewport(pose).height(), window.max_scroll())
  scroll = pose.scroll + down * (height + most) / height
  window.path.set(frame, Pose { ..pose, scroll: scroll.clamp(0, most) })
}
