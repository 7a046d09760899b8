// Shows the masks as a file, to copy or download.
import browser
import icons { Icon }
import extra/code_view
import widgets/dialog
import widgets/tabs
import ../rules/exports { Format }
import ../rules/recording { screen }
import ../rules/span { frames_a_second }
import ../rules/video { unscaled }
import ../state/editor
import ../state/fixes

pub view ExportDialog(on.close) {
  var format = Format.json
  live text = @format.write(editor.project, unscaled)
  live file_name = @format.file_name(editor.leaks, unscaled)

  <dialog.Dialog class="export" aria-label="Export masks" on.close={on.close()}>
    <div class="stack">
      <h2>"Export {editor.masks.size.with_noun("mask", "masks")}"</h2>
      if not editor.leaks.is_empty() {
        <div class="alert danger">
          <p>"These masks still leave {editor.leaks.size.with_noun("leak", "leaks")}."</p>
          <button class="small" on.click={fixes.accept_all()}>"Fix all first"</button>
        </div>
      }
      <tabs.Tabs
        id="formats"
        aria-label="Format"
        items={Format.all}
        selected={@format}
        on.select={@format = value}
      >
        view label(choice) { {choice.title} }
      </tabs.Tabs>
      <tabs.Panel id="formats" class="stack">
        <p class="muted">
          "{@format.summary} The boxes are for a video of {screen.width()} by {screen.height()} "
          "pixels at {frames_a_second} frames a second. "
          "Frames count from 0, and a range includes both ends."
        </p>
        <code_view.Code text={@text} title={@file_name}/>
      </tabs.Panel>
      <footer class="row">
        <button class="end" on.click={on.close()}>"Close"</button>
        <button class="primary" autofocus on.click={Files.download(File([@text], @file_name))}>
          <Icon name={icons.download}/>"Download"
        </button>
      </footer>
    </div>
  </dialog.Dialog>
}
