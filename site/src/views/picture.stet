// One frame of the recording, drawn inside an <svg> whose units are the screen's pixels.
import ../rules/audit { exposed }
import ../rules/mask { Mask, mask_boxes }
import ../rules/recording { MockWindow, Recording, Row, screen, text_inset, title_height }
import ../rules/rect { Rect }
import ../rules/region

pub view Box(box: Rect, ...rect) {
  <rect x={box.left} y={box.top} width={box.width()} height={box.height()} .../>
}

// An X-ray sees through the masks, and marks the private fields and whatever shows of them.
pub view Picture(recording: Recording, masks: [Mask], frame: Int, is_x_ray: Bool) {
  <g class="picture" class.x-ray={is_x_ray}>
    <Wallpaper/>
    for window in recording.windows {
      if window.span.has(frame) { <AppWindow window={window} frame={frame}/> }
    }
    for i, box in mask_boxes(masks, frame) key i { <Box class="mask" box={box}/> }
    if is_x_ray {
      for field in recording.private_fields() key field {
        <Exposure pieces={exposed(recording, masks, field, frame)}/>
      }
    }
  </g>
}

view Wallpaper() {
  <Box class="sky" box={screen}/>
  <circle class="sun" cx="790" cy="360" r="64"/>
  <path class="far-hills" d="M0 400Q160 300 340 380T680 390T960 350V540H0Z"/>
  <path class="near-hills" d="M0 480Q220 410 460 470T960 440V540H0Z"/>
}

// Its corners are square, since round ones would show pixels that the audit counts as hidden.
view AppWindow(window: MockWindow, frame: Int) {
  pose = window.pose_at(frame)
  outline = window.outline(pose)

  <g class="window look-{window.look.name}">
    <Box class="shadow" box={outline.padded(2).moved(0, 3)}/>
    <Clipped box={outline}>
      <Box class="paper" box={outline}/>
      <Box class="title-bar" box={Rect { ..outline, bottom: outline.top + title_height }}/>
      for dot in 1..=3 {
        <circle class="dot" cx={pose.x + 16 * dot} cy={pose.y + 16} r="5"/>
      }
      <text class="title" x={pose.x + 68} y={pose.y + 21}>{window.title}</text>
    </Clipped>
    <Clipped box={window.viewport(pose)}>
      for i, row in window.rows key i {
        <WindowRow row={row} left={pose.x + 16} box={window.value_box(i, pose)}/>
      }
      if window.max_scroll() > 0 {
        <ScrollThumb
          viewport={window.viewport(pose)}
          scroll={pose.scroll}
          most={window.max_scroll()}
        />
      }
    </Clipped>
  </g>
}

view Clipped(box: Rect, children: view()) {
  <svg
    x={box.left}
    y={box.top}
    width={box.width()}
    height={box.height()}
    viewBox="{box.left} {box.top} {box.width()} {box.height()}"
  >
    children()
  </svg>
}

view WindowRow(row: Row, left: Int, box: Rect) {
  baseline = box.top + 17

  <text class="label" class.heading={row.value.is_empty()} x={left} y={baseline}>{row.label}</text>
  if not row.value.is_empty() {
    <Box class={if row.is_private { "field private" } else { "field" }} box={box}/>
    // A set length keeps the letters inside the box that's checked, whatever the font.
    <text
      class="value"
      x={box.left + text_inset}
      y={baseline}
      textLength={box.width() - 2 * text_inset}
    >
      {row.value}
    </text>
  }
}

view ScrollThumb(viewport: Rect, scroll: Int, most: Int) {
  height = viewport.height()
  top = viewport.top + scroll * height / (height + most)

  <Box
    class="thumb"
    rx="3"
    box={Rect(viewport.right - 10, top, 6, height * height / (height + most))}
  />
}

// The ring makes a sliver of one pixel easy to spot.
view Exposure(pieces: [Rect]) {
  bounds = region.bounds(pieces) else return

  for i, piece in pieces key i { <Box class="exposed" box={piece}/> }
  <Box class="ring" rx="8" box={bounds.padded(7)}/>
}
