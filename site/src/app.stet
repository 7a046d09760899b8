import browser
import widgets/dialog
import widgets/toasts
import widgets/tooltips
import ./state/keys
import ./views/controls { leave_field }
import ./views/header { Header }
import ./views/length_field
import ./views/sidebar { Sidebar }
import ./views/stage { Stage }
import ./views/timeline { Timeline }
import ./views/transport { Transport }

// A press on the stage or the timeline may take away the field that's being typed in. A mouse
// leaves the field first, which enters what's in it, but a finger doesn't.
fn leave_field_at_press(area: HTMLElement) {
  area.on_pointerdown(_ => leave_field(), capture: true)

  // If that brought up a question, the press would never hear its release, so it mustn't begin.
  area.on_pointerdown(press => {
    if length_field.is_asking { press.stop_propagation() }
  }, capture: true)
}

view Page() {
  <div class="app dark" on.keydown={keys.press(event)}>
    <Header/>
    <main on.mount={leave_field_at_press(element)}>
      <Stage/>
      <Transport/>
      <Timeline/>
    </main>
    <Sidebar/>
    <dialog.ConfirmDialog/>
    <toasts.ToastList/>
    <tooltips.Tooltips/>
  </div>
}
