// The parts that the timeline is made of. Each frame takes an equal share of a lane's width.
import ../rules/span { Span }
import ../state/editor
import ../state/playhead

pub fn percent(frames: F64) -> F64 { frames * 100.0 / F64(editor.recording.frames) }
pub fn middle_of(frame: Int) -> F64 { percent(F64(frame) + 0.5) }

fn frame_under(event: PointerEvent) -> Int {
  (event.x / event.width * F64(editor.recording.frames)).floor()
    .to_int_clamped(0, playhead.last_frame)
}

// Dragging along a lane moves the playhead.
pub view Lane(name: view(), children: view(), ...div) {
  var is_scrubbing = false

  <div class="lane" ...>
    <div class="name">name()</div>
    <div
      class="track"
      on.pointerdown={
        if event.button != 0 or not event.target_is_self { return }
        @is_scrubbing = true
        playhead.seek(frame_under(event))
      }
      on.pointermove={if @is_scrubbing { playhead.seek(frame_under(event)) }}
      on.pointerup={@is_scrubbing = false}
      on.pointercancel={@is_scrubbing = false}
    >
      children()
      <div class="playhead" style.left="{middle_of(playhead.frame)}%"></div>
    </div>
  </div>
}

pub view Bar(span: Span, ...div) {
  <div
    class="bar"
    style.left="{percent(F64(span.first))}%"
    style.width="{percent(F64(span.length()))}%"
    ...
  ></div>
}

pub view Diamond(owner: Str, frame: Int, on.pick) {
  <button
    class="plain diamond"
    tabindex="-1"
    aria-label="{owner}, keyframe {frame}"
    data-tip="Keyframe on frame {frame}"
    style.left="{middle_of(frame)}%"
    on.click={
      playhead.seek(frame)
      on.pick()
    }
  ></button>
}
