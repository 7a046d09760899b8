import widgets/tooltips
import ./views/sidebar { Sidebar }
import ./views/stage { Stage }
import ./views/timeline { Timeline }
import ./views/transport { Transport }

view Page() {
  <div class="app dark">
    <main>
      <Stage/>
      <Transport/>
      <Timeline/>
    </main>
    <Sidebar/>
    <tooltips.Tooltips/>
  </div>
}
