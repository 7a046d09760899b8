// The list of leaks, with a close look at the one that's open.
import icons { Icon }
import ../rules/audit { Leak, exposed }
import ../rules/rect { Rect }
import ../rules/region
import ../state/editor
import ../state/fixes
import ../state/playhead
import ../state/selection
import ./picture { Picture }
import ./proposals { Proposals, ProposedBox }

pub view LeaksPanel() {
  if editor.leaks.is_empty() {
    <div class="empty">
      <Icon name={icons.shield_check}/>
      if editor.verdicts.is_empty() {
        <p>"There's nothing to check until you mark a field as private, under Recording."</p>
      } else {
        <p>"Nothing leaks. Watch it as posted, and then export the masks."</p>
      }
    </div>
  } else {
    <div class="intro">
      <p class="muted">
        "Private details show on these frames. A fix adds cover, and never takes any away."
      </p>
      <button on.click={fixes.accept_all()}><Icon name={icons.wand_sparkles}/>"Fix all"</button>
    </div>
  }
  <ul class="cards leaks" tabindex="-1">
    for leak in editor.leaks key leak { <LeakItem leak={leak} is_open={selection.leak == leak}/> }
  </ul>
}

view LeakItem(leak: Leak, is_open: Bool) {
  <li class.open={is_open}>
    <button
      class="plain summary"
      aria-label={leak.label(editor.field_names)}
      aria-expanded={is_open}
      on.click={if is_open { selection.close_leak() } else { selection.open_leak(leak) }}
    >
      <span class="what">
        <strong>{editor.field_names.of(leak.field)}</strong>
        " {leak.span.label()} "
      </span>
      <span class="badge danger">{leak.span.length().with_noun("frame", "frames")}</span>
    </button>
    if is_open {
      <div class="detail">
        <Loupe leak={leak} frame={Int(playhead.frame).clamp(leak.span.first, leak.span.last)}/>
        <Proposals/>
      </div>
    }
  </li>
}

view Loupe(leak: Leak, frame: Int) {
  pieces = exposed(editor.recording, editor.masks, leak.field, frame)
  bounds = region.bounds(pieces) else return
  box = close_up(bounds)
  pixels = region.area(pieces)

  <figure>
    <svg
      viewBox="{box.left} {box.top} {box.width()} {box.height()}"
      role="img"
      aria-label="The leak, enlarged"
    >
      <Picture recording={editor.recording} masks={editor.masks} frame={frame} is_x_ray={true}/>
      <ProposedBox frame={frame}/>
    </svg>
    <figcaption class="muted">
      "{pixels.with_noun("pixel shows", "pixels show")} on frame {frame}."
    </figcaption>
  </figure>
}

// A box round the leak that's four times as wide as it's high.
fn close_up(leak: Rect) -> Rect {
  width = max(leak.width() + 32, 180)
  height = width / 4
  Rect(leak.middle().x - width / 2, leak.middle().y - height / 2, width, height)
}
