// What dragging on the stage does to a project.
import ./mask { Mask }
import ./project { Project }
import ./rect { Pixel, Rect }
import ./span { Frame }

// The parts of a box that can be held, and the edges that each one moves.
pub table Grip | left: Bool | top: Bool | right: Bool | bottom: Bool | cursor: Literal {
  top_left     | true       | true      | false       | false        | "nwse-resize"
  top_right    | false      | true      | true        | false        | "nesw-resize"
  bottom_left  | true       | false     | false       | true         | "nesw-resize"
  bottom_right | false      | false     | true        | true         | "nwse-resize"
  body         | true       | true      | true        | true         | "move"
}

pub const corners: List<Grip> = [:top_left, :top_right, :bottom_left, :bottom_right]

pub fn Grip.handle(self, box: Rect) -> Rect {
  Rect(if @left { box.left } else { box.right }, if @top { box.top } else { box.bottom }, 0, 0)
    .padded(5)
}

// A corner stops short of the opposite one, so the box never turns inside out.
fn Grip.pull(self, box: Rect, across: Int, down: Int) -> Rect {
  claim box.is_empty() or not result.is_empty()

  if self == :body { return box.moved(across, down) }
  var pulled = box
  if @left { pulled.left = min(box.left + across, box.right - 1) }
  if @top { pulled.top = min(box.top + down, box.bottom - 1) }
  if @right { pulled.right = max(box.right + across, box.left + 1) }
  if @bottom { pulled.bottom = max(box.bottom + down, box.top + 1) }
  pulled
}

pub type Gesture = draw_mask | pull_mask(id: Int, grip: Grip)

pub fn Gesture.cursor(self) -> Literal {
  match self {
    :draw_mask => "crosshair"
    :pull_mask(_, grip) => grip.cursor
  }
}

// The selected mask has first claim on a press, so that it can be reached under another.
pub fn mask_gesture(masks: [Mask], selected: Mask?, frame: Int, pixel: Pixel) -> Gesture {
  if selected is some(mask) and mask.span.has(frame) {
    box = mask.box_at(frame)
    corner = corners.first_where(grip => grip.handle(box).padded(4).has(pixel))
    if corner is not none or box.has(pixel) { return :pull_mask(mask.id, corner else :body) }
  }

  under = masks.find_last_where(mask => mask.span.has(frame) and mask.box_at(frame).has(pixel))
  if under is some(at) { :pull_mask(masks[at].id, :body) } else { :draw_mask }
}

pub fn Gesture.apply(self, edit project: Project, frame: Frame, from: Pixel, to: Pixel) {
  (across, down) = (to.x - from.x, to.y - from.y)
  match self {
    :draw_mask => {
      box = Rect(min(from.x, to.x), min(from.y, to.y), across.abs(), down.abs())
      if not box.is_empty() { project.add_mask(frame, box) }
    }
    :pull_mask(id, grip) => project.change_mask(id, mask => {
      mask.path.set(frame, grip.pull(mask.box_at(frame), across, down))
    })
  }
}
