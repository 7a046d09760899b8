// How the page is used, and its keys.
import widgets/dialog
import widgets/shortcuts
import ../state/keys

pub view HelpDialog(on.close) {
  <dialog.Dialog aria-label="How it works" on.close={on.close()}>
    <div class="stack">
      <h2>"How it works"</h2>
      <ol>
        <li>"Drag on the picture to draw a mask over a private field."</li>
        <li>"Go to another frame and move the mask, to set a keyframe."</li>
        <li>"Whatever still shows is red. Open the leak, and accept a fix."</li>
        <li>"Once every field is safe, export the masks."</li>
      </ol>
      <shortcuts.Sheet commands={keys.commands}/>
      <footer class="row"><button class="end" on.click={on.close()}>"Close"</button></footer>
    </div>
  </dialog.Dialog>
}
