// Small controls that several parts of the page share.
import browser
import icons { Icon }
import ../rules/recording { screen }
import ../rules/rect { Pixel }
import ../rules/span { Frame, Span }
import ../state/playhead
import ./typing { leave_field_at_click }

pub view IconButton(icon: icons.Drawing, label: Str, ...button) {
  <button type="button" class="ghost icon" aria-label={label} data-tip={label} ...>
    <Icon name={icon}/>
  </button>
}

// This counts when it's entered or left. A number outside the limits is taken as the nearest limit.
pub view NumberField(label: Str, number: Int, least: Int, most: Int, on.set: Int) {
  <NumberInput
    label={label}
    least={least}
    most={most}
    value={number}
    on.focus={playhead.pause()}
    on.change={on.set(value.clamp(least, most))}
  />
}

// This counts at each key, and shows the nearest limit once it's entered or left.
pub view EagerNumberField(label: Str, number: Int, least: Int, most: Int, on.set: Int) {
  var typed = number
  live allowed = @typed.clamp(least, most)

  <NumberInput
    label={label}
    least={least}
    most={most}
    inputmode="numeric"
    value={edit @typed}
    on.input={on.set(@allowed)}
    on.change={@typed = @allowed}
  />
}

view NumberInput(label: Str, least: Int, most: Int, ...input) {
  <label>{label}<input type="number" min={least} max={most} .../></label>
}

// The top left corner of a mask or a window, which may be off the screen.
pub view CornerFields(corner: Pixel, on.set: Pixel) {
  <NumberField
    label="X"
    number={corner.x}
    least={-screen.width()}
    most={screen.width()}
    on.set={on.set(Pixel { ..corner, x: value })}
  />
  <NumberField
    label="Y"
    number={corner.y}
    least={-screen.height()}
    most={screen.height()}
    on.set={on.set(Pixel { ..corner, y: value })}
  />
}

pub view SpanFields(span: Span, on.set: Span) {
  <div class="fields">
    <NumberField
      label="First frame"
      number={span.first}
      least={0}
      most={playhead.last_frame}
      on.set={on.set(span.starting_on(value))}
    />
    <NumberField
      label="Last frame"
      number={span.last}
      least={0}
      most={playhead.last_frame}
      on.set={on.set(span.ending_on(value))}
    />
  </div>
}

// Buttons under a card's fields, which count what's been typed there before they act.
pub view FrameButtons(children: view(), ...div) {
  <div class="keyframes" role="group" on.mount={leave_field_at_click(element)} ...>children()</div>
}

data KeyframeOffer { frame: Frame, is_removal: Bool }

// A button for each keyframe, and one to add or remove the keyframe at the playhead.
pub view Keyframes(frames: [Frame], on.add: Frame, on.remove: Frame) {
  live offer = KeyframeOffer { frame: playhead.frame, is_removal: frames.has(playhead.frame) }

  // The button does what it said when it was pressed, which typing or playback may since have
  // changed. A length that was typed may even have taken the frame away.
  var pressed: KeyframeOffer? = none

  fn accept_offer() {
    accepted = @pressed.take() else @offer
    if accepted.frame > playhead.last_frame { return }
    if accepted.is_removal { on.remove(accepted.frame) } else { on.add(accepted.frame) }
  }

  <FrameButtons aria-label="Keyframes">
    for frame in frames {
      <button
        class="small"
        aria-label="Go to keyframe {frame}"
        aria-pressed={frame == playhead.frame}
        on.click={playhead.seek(frame)}
      >
        <Icon name={icons.diamond}/>"{frame}"
      </button>
    }
    <button
      class="small ghost"
      disabled={@offer.is_removal and frames.size == 1}
      on.pointerdown={@pressed = @offer}
      on.keydown={if event.key is " " | "Enter" { @pressed = @offer }}
      on.click={accept_offer()}
    >
      <Icon name={if @offer.is_removal { icons.diamond_minus } else { icons.diamond_plus }}/>
      if @offer.is_removal { "Remove keyframe" } else { "Add keyframe" }
    </button>
  </FrameButtons>
}
