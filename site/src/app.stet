import widgets/tooltips
import ./views/stage { Stage }
import ./views/transport { Transport }

view Page() {
  <div class="app dark">
    <main>
      <Stage/>
      <Transport/>
    </main>
    <tooltips.Tooltips/>
  </div>
}
