// What's typed in a field counts before a press elsewhere does. Leaving the field enters it, and
// there are two moments to do that, depending on what's pressed.
import browser

// A press on the stage or the timeline may take away the field, so it's left as the press begins.
// A mouse does that by itself, but a finger doesn't.
pub fn leave_field_at_press(area: HTMLElement) {
  area.on_pointerdown(_ => leave_field(), capture: true)
}

// Entering what's been typed may move a group's buttons from under the press. So the field keeps
// the focus until the click has found its button, and is left just before that button hears it.
pub fn leave_field_at_click(group: HTMLElement) {
  group.on_mousedown(press => if focused_field() is not none { press.prevent_default() })
  group.on_click(_ => leave_field(), capture: true)
}

fn leave_field() {
  if focused_field() is some(field) { field.blur() }
}

fn focused_field() -> HTMLInputElement? { document.active_element?.as<HTMLInputElement>() }
