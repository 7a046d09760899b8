// The recording at the playhead.
import ../rules/recording { screen }
import ../state/editor
import ../state/playhead
import ./picture { Picture }
import ./proposals { ProposedBox }

var is_x_ray = true

pub view Stage() {
  <section class="stage" aria-label="Stage">
    <svg
      id="screen"
      viewBox="0 0 {screen.width()} {screen.height()}"
      role="img"
      aria-label="Frame {playhead.frame} of the recording"
    >
      <Picture
        recording={editor.recording}
        masks={editor.masks}
        frame={playhead.frame}
        is_x_ray={@is_x_ray}
      />
      if @is_x_ray { <ProposedBox frame={playhead.frame}/> }
    </svg>
  </section>
}

pub view ViewSwitch() {
  <div class="segmented" role="group" aria-label="View">
    <button aria-pressed={@is_x_ray} on.click={@is_x_ray = true}>"X-ray"</button>
    <button aria-pressed={not @is_x_ray} on.click={@is_x_ray = false}>"As posted"</button>
  </div>
}
