// A lane whose two ends and whose keyframes can be dragged to other frames.
import icons { Icon }
import ../rules/retime { Clip, Marker, Retime }
import ../rules/span { Frame, Span }
import ../state/drag
import ../state/editor
import ../state/playhead
import ../state/press { can_begin_drag, held_press }
import ./lanes { Bar, Diamond, Lane, middle_of, percent }

data Hold { marker: Marker, frame: Size, client_x: F64 }

pub view ClipLane(
  clip: Clip,
  title: Str,
  icon: icons.Drawing,
  span: Span,
  frames: [Frame],
  marks: [Frame] = [],
  is_selected: Bool,
  on.pick,
) {
  live press = held_press<Hold>()

  fn grab(marker: Marker, frame: Size, event: PointerEvent) {
    if not can_begin_drag(event) { return }
    on.pick()
    playhead.seek(frame)
    @press.begin(Hold { marker, frame, client_x: event.client_x })
  }

  fn follow(event: PointerEvent) {
    held = @press.held else return
    distance = event.client_x - held.client_x
    @press.move(distance.abs())
    if not @press.has_moved { return }
    shift = distance / event.width * F64(editor.recording.frames)
    playhead.seek((F64(held.frame) + shift).round().to_int_clamped(0, playhead.last_frame))
    retime = Retime { clip, marker: held.marker, from: held.frame, to: playhead.frame }
    drag.show(project => retime.apply(edit project))
  }

  fn release(is_kept: Bool) {
    if @press.held is none { return }
    if is_kept { @press.finish() } else { @press.cancel() }
  }

  // A lane that goes away never hears the button come up, so it calls its drag off as it goes.
  task release_on_removal {
    on_exit(() => release(false))
    await until false
  }

  <Lane
    role="group"
    aria-label="Lane of {title}"
    class.selected={is_selected}
    on.slide={follow(value)}
    on.release={release(value)}
  >
    view name() {
      <Icon name={icon}/>
      <button class="plain pick" aria-label="Select {title}" on.click={on.pick()}>{title}</button>
    }
    <Bar class="clip" span={span}/>
    for i, frame in marks key i {
      <button
        class="plain mark"
        tabindex="-1"
        aria-label="{title}, mark {frame}"
        data-tip="Comes to the front on frame {frame}"
        style.left="{middle_of(frame)}%"
        on.click={
          on.pick()
          playhead.seek(frame)
        }
      ></button>
    }
    <div
      class="trim first"
      style.left="{percent(F64(span.first))}%"
      on.pointerdown={grab(:first, span.first, event)}
    ></div>
    <div
      class="trim last"
      style.left="{percent(F64(span.last + 1))}%"
      on.pointerdown={grab(:last, span.last, event)}
    ></div>
    for i, frame in frames key i {
      <Diamond owner={title} frame={frame} on.pointerdown={grab(:keyframe, frame, event)}/>
    }
  </Lane>
}
