// Shows the masks as a file, to copy or download.
import browser
import icons { Icon }
import extra/code_view
import widgets/dialog
import widgets/tabs
import ../rules/exports { Format }
import ../rules/span { frames_a_second }
import ../rules/video { max_height, max_width, min_height, min_width, unscaled }
import ../state/editor
import ../state/fixes
import ./controls { EagerNumberField }

// The size outlasts the dialog. It's no part of a project, so it's neither saved nor undone.
var video = unscaled

pub view ExportDialog(on.close) {
  var format = Format.json
  live text = @format.write(editor.project, @video)
  live file_name = @format.file_name(editor.leaks, @video)

  <dialog.Dialog class="export" aria-label="Export masks" on.close={on.close()}>
    <div class="stack">
      <h2>"Export {editor.masks.size.with_noun("mask", "masks")}"</h2>
      if not editor.leaks.is_empty() {
        <div class="alert danger">
          <p>"These masks still leave {editor.leaks.size.with_noun("leak", "leaks")}."</p>
          <button class="small" on.click={fixes.accept_all()}>"Fix all first"</button>
        </div>
      }
      <VideoFields/>
      <tabs.Tabs
        id="formats"
        aria-label="Format"
        items={Format.all}
        selected={@format}
        on.select={@format = value}
      >
        view label(choice) { {choice.title} }
      </tabs.Tabs>
      <tabs.Panel id="formats" class="stack">
        <p class="muted">
          "{@format.summary} The boxes are for a video of {@video.width} by {@video.height} "
          "pixels at {frames_a_second} frames a second. "
          "Frames count from 0, and a range includes both ends."
        </p>
        <code_view.Code text={@text} title={@file_name}/>
      </tabs.Panel>
      <footer class="row">
        <button class="end" on.click={on.close()}>"Close"</button>
        <button class="primary" autofocus on.click={Files.download(File([@text], @file_name))}>
          <Icon name={icons.download}/>"Download"
        </button>
      </footer>
    </div>
  </dialog.Dialog>
}

// These count at each key. If they waited until they were left, Escape would lose the number, and a
// tap on Download could miss, as the longer name and sentence moved the button.
view VideoFields() {
  <div class="fields">
    <EagerNumberField
      label="Video width"
      number={@video.width}
      least={min_width}
      most={max_width}
      on.set={@video.width = value}
    />
    <EagerNumberField
      label="Video height"
      number={@video.height}
      least={min_height}
      most={max_height}
      on.set={@video.height = value}
    />
  </div>
}
