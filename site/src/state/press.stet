// How a press of the pointer becomes a drag, on the stage or on a lane.
import ./drag

// A hand moves a little as it clicks, and that shouldn't set or move a keyframe.
const click_wobble = 3.0

// Only the main button drags, and only one pointer at a time.
pub fn can_begin_drag(event: PointerEvent) -> Bool { event.button == 0 and not drag.is_under_way }

// T is whatever its user needs to remember of the press.
pub helper held_press<T: Copy + Owned>() {
  pub var held: T? = none

  // Once it has moved, it's a drag even if it comes back.
  pub var has_moved = false

  pub fn begin(what: T) {
    drag.begin()
    @held = what
    @has_moved = false
  }

  // `distance` is how many pixels the pointer is from where it was pressed.
  pub fn move(distance: F64) {
    if distance > click_wobble { @has_moved = true }
  }

  pub fn finish() {
    @held = none
    drag.finish()
  }

  pub fn cancel() {
    @held = none
    drag.cancel()
  }
}
