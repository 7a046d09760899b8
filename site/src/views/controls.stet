// Small controls that several parts of the page share.
import icons { Icon }
import ../state/playhead
import ../rules/span { Frame, Span }

pub view IconButton(icon: icons.Drawing, label: Str, ...button) {
  <button type="button" class="ghost icon" aria-label={label} data-tip={label} ...>
    <Icon name={icon}/>
  </button>
}

// A number outside the limits is taken as the nearest limit.
pub view NumberField(label: Str, number: Int, least: Int, most: Int, on.set: Int) {
  <label>
    {label}
    <input
      type="number"
      min={least}
      max={most}
      value={number}
      on.focus={playhead.pause()}
      on.change={on.set(value.clamp(least, most))}
    />
  </label>
}

pub view SpanFields(span: Span, on.set: Span) {
  <div class="fields">
    <NumberField
      label="First frame"
      number={span.first}
      least={0}
      most={playhead.last_frame}
      on.set={on.set(span.starting_on(value))}
    />
    <NumberField
      label="Last frame"
      number={span.last}
      least={0}
      most={playhead.last_frame}
      on.set={on.set(span.ending_on(value))}
    />
  </div>
}

// A button for each keyframe, and one to add or remove the keyframe at the playhead.
pub view Keyframes(frames: [Frame], on.toggle) {
  is_on_key = frames.has(playhead.frame)

  <div class="keyframes" role="group" aria-label="Keyframes">
    for frame in frames {
      <button
        class="small"
        aria-label="Go to keyframe {frame}"
        aria-pressed={frame == playhead.frame}
        on.click={playhead.seek(frame)}
      >
        <Icon name={icons.diamond}/>"{frame}"
      </button>
    }
    <button class="small ghost" disabled={is_on_key and frames.size == 1} on.click={on.toggle()}>
      <Icon name={if is_on_key { icons.diamond_minus } else { icons.diamond_plus }}/>
      if is_on_key { "Remove keyframe" } else { "Add keyframe" }
    </button>
  </div>
}
