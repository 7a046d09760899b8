// The bar along the top of the page.
import icons
import ../state/editor
import ./controls { IconButton }

pub view Header() {
  <header>
    <h1><span class="long">"Screen Recording "</span><mark>"Cover Ups"</mark></h1>
    <div class="tools">
      <IconButton
        icon={icons.undo_2}
        label="Undo"
        disabled={not editor.can_undo}
        on.click={editor.undo_step()}
      />
      <IconButton
        icon={icons.redo_2}
        label="Redo"
        disabled={not editor.can_redo}
        on.click={editor.redo_step()}
      />
    </div>
  </header>
}
