// The recording at the playhead.
import ../rules/gesture { corners }
import ../rules/mask { Mask }
import ../rules/recording { screen }
import ../state/editor
import ../state/playhead
import ../state/pointer
import ../state/selection
import ./picture { Box, Picture }
import ./proposals { ProposedBox }

var is_x_ray = true

pub view Stage() {
  <section class="stage" aria-label="Stage">
    <svg
      id="screen"
      viewBox="0 0 {screen.width()} {screen.height()}"
      role="img"
      aria-label="Frame {playhead.frame} of the recording"
      style.cursor={pointer.gesture.cursor()}
      on.pointerdown={pointer.down(event)}
      on.pointermove={pointer.move(event)}
      on.pointerup={pointer.up(event)}
      on.pointercancel={pointer.cancel()}
    >
      <Picture
        recording={editor.recording}
        masks={editor.masks}
        frame={playhead.frame}
        is_x_ray={@is_x_ray}
      />
      if @is_x_ray { <ProposedBox frame={playhead.frame}/> }
      if selection.mask is some(mask) { <Handles mask={mask}/> }
      if selection.window is some(window) {
        <Box
          class="outline"
          class.off={not window.span.has(playhead.frame)}
          box={window.outline(window.pose_at(playhead.frame))}
        />
      }
    </svg>
  </section>
}

pub view ViewSwitch() {
  <div class="segmented" role="group" aria-label="View">
    <button aria-pressed={@is_x_ray} on.click={@is_x_ray = true}>"X-ray"</button>
    <button aria-pressed={not @is_x_ray} on.click={@is_x_ray = false}>"As posted"</button>
  </div>
}

// The mask's handles, and the route that its middle takes from one keyframe to the next.
view Handles(mask: Mask) {
  box = mask.box_at(playhead.frame)
  stops = mask.path.keys.map(key => key.value.middle())

  <polyline class="route" points={stops.map(stop => "{stop.x},{stop.y}").join(" ")}/>
  for i, stop in stops key i { <circle class="stop" cx={stop.x} cy={stop.y} r="3.5"/> }
  if mask.span.has(playhead.frame) {
    <Box class="outline" box={box}/>
    for grip in corners { <Box class="handle" box={grip.handle(box)}/> }
  } else {
    <Box class="outline off" box={box}/>
  }
}
