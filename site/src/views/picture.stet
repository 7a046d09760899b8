// One frame of the recording, drawn inside an <svg> whose units are the screen's pixels.
import ../rules/audit { exposed, outlines_in_front }
import ../rules/mask { Mask, mask_boxes }
import ../rules/recording { Field, MockWindow, Recording, Row, screen, text_inset, title_height }
import ../rules/rect { Rect }
import ../rules/region

// How far below the top of its box a row's letters stand.
const baseline = 17

pub view Box(box: Rect, ...rect) {
  <rect x={box.left} y={box.top} width={box.width()} height={box.height()} .../>
}

// An X-ray sees through the masks, and marks the private fields and whatever shows of them.
//
// As posted, a private field isn't drawn under what hides it. On a scaled stage each edge is
// rounded in its own way, so a hairline of the field could show, or a thin leak be lost. Just the
// pieces that show are drawn, over everything else.
pub view Picture(recording: Recording, masks: [Mask], frame: Int, is_x_ray: Bool) {
  <g class="picture" class.x-ray={is_x_ray}>
    <Wallpaper/>
    for window in recording.stack(frame).map(at => recording.windows[at]) {
      if window.span.has(frame) {
        <AppWindow window={window} frame={frame} draws_private={is_x_ray}/>
      }
    }
    for i, box in mask_boxes(masks, frame) key i { <Box class="mask" box={box}/> }
    for field in recording.private_fields() key field {
      pieces = exposed(recording, masks, field, frame)
      if is_x_ray {
        <Exposure pieces={pieces}/>
      } else {
        for i, piece in pieces key i {
          <FieldPiece recording={recording} field={field} frame={frame} piece={piece}/>
        }
      }
    }
  </g>
}

view Wallpaper() {
  <Box class="sky" box={screen}/>
  <circle class="sun" cx="790" cy="360" r="64"/>
  <path class="far-hills" d="M0 400Q160 300 340 380T680 390T960 350V540H0Z"/>
  <path class="near-hills" d="M0 480Q220 410 460 470T960 440V540H0Z"/>
}

// Its corners are square, since round ones would show pixels that the audit counts as hidden.
view AppWindow(window: MockWindow, frame: Int, draws_private: Bool) {
  pose = window.pose_at(frame)
  outline = window.outline(pose)

  <g class="window look-{window.look.name}">
    <Shadow outline={outline}/>
    <Clipped box={outline}>
      <Box class="paper" box={outline}/>
      <Box class="title-bar" box={Rect { ..outline, bottom: outline.top + title_height }}/>
      for dot in 1..=3 {
        <circle class="dot" cx={pose.x + 16 * dot} cy={pose.y + 16} r="5"/>
      }
      <Caption
        class="title"
        box={Rect { ..outline, left: pose.x + 68, bottom: pose.y + title_height }}
      >
        {window.title}
      </Caption>
    </Clipped>
    <Clipped box={window.viewport(pose)}>
      for i, row in window.rows key i {
        box = window.value_box(i, pose)
        if box.bottom <= outline.top or box.top >= outline.bottom { continue }
        right = if row.value.is_empty() { outline.right } else { box.left }
        <Caption
          class="label"
          class.heading={row.value.is_empty()}
          box={Rect { ..box, left: pose.x + 16, right }}
        >
          {row.label}
        </Caption>
        if draws_private or not row.is_private { <Value row={row} box={box}/> }
      }
      if window.max_scroll() > 0 {
        <ScrollThumb
          viewport={window.viewport(pose)}
          scroll={pose.scroll}
          most={window.max_scroll()}
        />
      }
    </Clipped>
  </g>
}

view Shadow(outline: Rect) {
  <Box class="shadow" box={outline.padded(2).moved(0, 3)}/>
}

view Clipped(box: Rect, children: view(), ...svg) {
  <svg
    x={box.left}
    y={box.top}
    width={box.width()}
    height={box.height()}
    viewBox="{box.left} {box.top} {box.width()} {box.height()}"
    ...
  >
    children()
  </svg>
}

// A line of text that's cut short at the edge of its box. Only HTML can do that in any font.
view Caption(box: Rect, children: view(), ...div) {
  <foreignObject x={box.left} y={box.top} width={max(box.width(), 0)} height={box.height()}>
    <div class="caption" style.line-height="{box.height()}px" ...>children()</div>
  </foreignObject>
}

view Value(row: Row, box: Rect) {
  if row.value.is_empty() { return }

  <Box class={if row.is_private { "field private" } else { "field" }} box={box}/>

  // Wide letters are squeezed to fit the box that's checked, and tall ones are cut off by it.
  <Clipped class="value" box={box}>
    <text
      x={box.left + text_inset}
      y={box.top + baseline}
      textLength={box.width() - 2 * text_inset}
      lengthAdjust="spacingAndGlyphs"
    >
      {row.value}
    </text>
  </Clipped>
}

// A piece of a private field, in the shade of the windows that are in front of it.
view FieldPiece(recording: Recording, field: Field, frame: Int, piece: Rect) {
  window = recording.windows[field.window]

  <g class="piece window look-{window.look.name}">
    <Clipped box={piece}>
      <Value row={window.rows[field.row]} box={recording.field_box(field, frame)}/>
      for i, outline in outlines_in_front(recording, field.window, frame) key i {
        <Shadow outline={outline}/>
      }
    </Clipped>
  </g>
}

// It stays in sight however many rows there are, and when they've been scrolled past their end.
view ScrollThumb(viewport: Rect, scroll: Int, most: Int) {
  height = viewport.height()
  length = max(height * height / (height + most), 6)
  top = viewport.top + min(scroll * height / (height + most), height - length)

  <Box class="thumb" rx="3" box={Rect(viewport.right - 10, top, 6, length)}/>
}

// The ring makes a sliver of one pixel easy to spot.
view Exposure(pieces: [Rect]) {
  bounds = region.bounds(pieces) else return

  for i, piece in pieces key i { <Box class="exposed" box={piece}/> }
  <Box class="ring" rx="8" box={bounds.padded(7)}/>
}
