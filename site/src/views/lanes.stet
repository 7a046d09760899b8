// The parts that the timeline is made of. Each frame takes an equal share of a lane's width.
import ../rules/span { Span }
import ../state/editor
import ../state/playhead

pub fn percent(frames: F64) -> F64 { frames * 100.0 / F64(editor.recording.frames) }
pub fn middle_of(frame: Int) -> F64 { percent(F64(frame) + 0.5) }

fn frame_under(event: PointerEvent) -> Int {
  (event.x / event.width * F64(editor.recording.frames)).floor()
    .to_int_clamped(0, playhead.last_frame)
}

// Dragging along a lane moves the playhead, unless it began on something in the lane. For that,
// `on.slide` has each move, and `on.release` says whether the drag was finished or called off.
pub view Lane(name: view(), children: view(), on.slide: PointerEvent, on.release: Bool, ...div) {
  var is_scrubbing = false

  fn release(is_finished: Bool) {
    @is_scrubbing = false
    on.release(is_finished)
  }

  <div class="lane" ...>
    <div class="name">name()</div>
    <div
      class="track"
      on.pointerdown={
        if event.button != 0 or not event.target_is_self { return }
        @is_scrubbing = true
        playhead.seek(frame_under(event))
      }
      on.pointermove={
        if @is_scrubbing { playhead.seek(frame_under(event)) } else { on.slide(event) }
      }
      on.pointerup={release(true)}
      on.pointercancel={release(false)}
    >
      children()
      <div class="playhead" style.left="{middle_of(playhead.frame)}%"></div>
    </div>
  </div>
}

pub view Bar(span: Span, ...div) {
  <div
    class="bar"
    style.left="{percent(F64(span.first))}%"
    style.width="{percent(F64(span.length()))}%"
    ...
  ></div>
}

pub view Diamond(owner: Str, frame: Int, ...div) {
  <div
    class="diamond"
    role="img"
    aria-label="{owner}, keyframe {frame}"
    data-tip="Keyframe on frame {frame}"
    style.left="{middle_of(frame)}%"
    ...
  ></div>
}
