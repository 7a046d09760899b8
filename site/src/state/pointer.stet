// Follows the pointer on the stage.
import ../rules/gesture { Gesture, mask_gesture, window_gesture }
import ../rules/recording { screen }
import ../rules/rect { Pixel }
import ../rules/span { Frame }
import ./drag
import ./editor
import ./edits
import ./playhead
import ./press { can_begin_drag, held_press }
import ./selection

data Hold { pointer: Int, gesture: Gesture, frame: Frame, from: Pixel }

live press = held_press<Hold>()
var hovered = Pixel { x: 0, y: 0 }

// What the pointer is doing, or would do if it were pressed.
pub live gesture: Gesture = @press.held?.gesture else gesture_at(@hovered)

fn gesture_at(pixel: Pixel) -> Gesture {
  if selection.panel == :recording {
    window_gesture(editor.recording, playhead.frame, pixel)
  } else {
    mask_gesture(editor.masks, selection.mask, playhead.frame, pixel)
  }
}

fn pixel_under(event: PointerEvent) -> Pixel {
  scale = F64(screen.width()) / event.width
  Pixel {
    x: (event.x * scale).round().to_int_clamped(0, screen.width()),
    y: (event.y * scale).round().to_int_clamped(0, screen.height()),
  }
}

pub fn down(event: PointerEvent) {
  if not can_begin_drag(event) { return }
  from = pixel_under(event)
  begun = gesture_at(from)
  match begun {
    :draw_mask => selection.choose_mask(none)
    :pull_mask(id, _) => selection.choose_mask(id)
    :move_window(id) | :scroll_window(id) => selection.choose_window(id)
    :miss => selection.choose_window(none)
  }

  playhead.pause()
  @press.begin(Hold { pointer: event.id, gesture: begun, frame: playhead.frame, from })
}

pub fn move(event: PointerEvent) {
  to = pixel_under(event)
  @hovered = to
  held = @press.held else return
  if held.pointer != event.id { return }
  @press.move(F64(max((to.x - held.from.x).abs(), (to.y - held.from.y).abs())))
  if @press.has_moved {
    drag.show(project => held.gesture.apply(edit project, held.frame, held.from, to))
  }
}

pub fn up(event: PointerEvent) {
  if @press.held?.pointer != event.id { return }
  is_new_mask = editor.masks.size > edits.latest.masks.size
  @press.finish()
  if is_new_mask { selection.choose_mask(editor.masks.last()?.id) }
}

// This calls off a drag on a lane too.
pub fn cancel() { @press.cancel() }
