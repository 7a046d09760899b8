// The bar under the stage, for playing and stepping.
import icons
import ../rules/span { frames_a_second }
import ../state/playhead
import ./controls { IconButton }
import ./stage { ViewSwitch }
import ./timeline { Legend }

pub view Transport() {
  seconds = F64(playhead.frame) / F64(frames_a_second)

  <div class="transport">
    <IconButton icon={icons.step_back} label="Previous frame" on.click={playhead.step(-1)}/>
    <IconButton
      icon={if playhead.is_playing { icons.pause } else { icons.play }}
      label={if playhead.is_playing { "Pause" } else { "Play" }}
      on.click={playhead.toggle()}
    />
    <IconButton icon={icons.step_forward} label="Next frame" on.click={playhead.step(1)}/>
    <p class="clock">
      <strong>"Frame {playhead.frame}"</strong><span class="muted">"{seconds.to_fixed(2)} s"</span>
    </p>
    <Legend/>
    <ViewSwitch/>
  </div>
}
