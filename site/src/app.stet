import widgets/toasts
import widgets/tooltips
import ./state/keys
import ./views/header { Header }
import ./views/sidebar { Sidebar }
import ./views/stage { Stage }
import ./views/timeline { Timeline }
import ./views/transport { Transport }

view Page() {
  <div class="app dark" on.keydown={keys.press(event)}>
    <Header/>
    <main>
      <Stage/>
      <Transport/>
      <Timeline/>
    </main>
    <Sidebar/>
    <toasts.ToastList/>
    <tooltips.Tooltips/>
  </div>
}
