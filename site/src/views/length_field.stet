// The recording's length, in frames and in seconds.
import browser
import widgets/dialog
import ../rules/span { Length, frames_a_second, max_frames }
import ../state/editor
import ../state/edits
import ./controls { NumberField }

pub view LengthField() {
  frames = editor.recording.frames

  <div class="fields">
    <NumberField
      label="Length"
      number={frames}
      least={1}
      most={max_frames}
      on.set={ask_to_set_length(value)}
    />
    <p class="length muted">"{frames.with_noun("frame", "frames")}, or {in_seconds(frames)}"</p>
  </div>
}

fn in_seconds(frames: Int) -> Text {
  if frames % frames_a_second == 0 {
    (frames / frames_a_second).with_noun("second", "seconds")
  } else {
    "{(F64(frames) / F64(frames_a_second)).to_fixed(2)} seconds"
  }
}

action ask_to_set_length(frames: Length) {
  skip if running

  // Another tab may edit the recording while the question is open, and nothing may go unnamed.
  var named = List<Text>()
  loop {
    lost = edits.latest.lost_at_length(frames)
    if lost.is_empty() or lost == named { break }
    is_confirmed = await dialog.confirm(
      "Change the length to {frames.with_noun("frame", "frames")}?",
      detail: "Whatever begins after the new end will go: {lost.join(", ")}.",
      accept: "Change length",
      is_destructive: true,
    )
    if not is_confirmed { return }
    named = lost
  }

  edits.change(project => project.set_length(frames))
}

// A press can enter a length, and so bring up the question. It would then never hear its release,
// so it mustn't begin. Call this after `leave_field_at_press`, which has to hear the press first.
pub fn stop_presses_while_asking(area: HTMLElement) {
  area.on_pointerdown(press => {
    if ask_to_set_length.running { press.stop_propagation() }
  }, capture: true)
}
