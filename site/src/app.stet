import browser
import widgets/dialog
import widgets/toasts
import widgets/tooltips
import ./state/keys
import ./views/header { Header }
import ./views/length_field { stop_presses_while_asking }
import ./views/sidebar { Sidebar }
import ./views/stage { Stage }
import ./views/timeline { Timeline }
import ./views/transport { Transport }
import ./views/typing { leave_field_at_press }

view Page() {
  <div class="app dark" on.keydown={keys.press(event)}>
    <Header/>
    <main
      on.mount={
        leave_field_at_press(element)
        stop_presses_while_asking(element)
      }
    >
      <Stage/>
      <Transport/>
      <Timeline/>
    </main>
    <Sidebar/>
    <dialog.ConfirmDialog/>
    <toasts.ToastList/>
    <tooltips.Tooltips/>
  </div>
}
