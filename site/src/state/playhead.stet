// Which frame is showing, and playback.
import ../rules/span { Frame, frames_a_second }
import ./editor
import ./edits

// The page opens on a leak, so that there's something to see.
var wanted = 50
pub var is_playing = false

pub live last_frame: Int = editor.recording.frames - 1
pub live frame: Frame = @wanted.clamp(0, @last_frame)

pub fn seek(target: Int) {
  @is_playing = false
  @wanted = target.clamp(0, @last_frame)
}

pub fn pause() { @is_playing = false }

pub fn step(frames: Int) { seek(@frame + frames) }

pub fn toggle() {
  if not @is_playing and @frame == @last_frame { @wanted = 0 }
  @is_playing = not @is_playing
}

// A slow device plays slowly rather than skip a frame, since that frame could be the leak.
task play {
  // An edit isn't saved until the tab is idle.
  run while @is_playing and not edits.is_saving

  frame_ms = 1000.0 / F64(frames_a_second)
  var due = (await Window.next_frame()) + frame_ms
  while @frame < @last_frame {
    now = await Window.next_frame()
    if now < due { continue }
    due = max(due + frame_ms, now)
    @wanted = @frame + 1
  }

  @is_playing = false
}
