// Builds the mock recording: its windows, their motion and their private fields.
import icons { Icon }
import extra/sortable { Sortable }
import widgets/menus
import ../rules/recording { MockWindow, Pose, screen }
import ../rules/rect { Pixel }
import ../rules/revision { least_height, least_width }
import ../rules/span { Frame }
import ../samples/apps { App }
import ../state/editor
import ../state/playhead
import ../state/selection
import ../state/windows
import ./controls { CornerFields, FrameButtons, IconButton, Keyframes, NumberField, SpanFields }
import ./length_field { LengthField }
import ./rows { Rows }

pub view RecordingPanel() {
  <LengthField/>
  <div class="intro">
    <p class="muted">
      "Drag a window or its scroll bar to set a keyframe. "
      "The front one is listed first, until another is brought to the front."
    </p>
    <menus.Menu>
      view label() { <Icon name={icons.plus}/> "Add window" }
      for app in App.all {
        <menus.MenuItem on.click={windows.add(app)}>{app.title}</menus.MenuItem>
      }
    </menus.Menu>
  </div>
  <Sortable
    class="windows"
    label="Windows"
    items={editor.recording.windows.reversed()}
    id={window => window.id}
    name={window => window.title}
    on.move={windows.restack(value)}
  >
    view row(window) {
      <WindowButton window={window} is_open={selection.window?.id == window.id}/>
    }
  </Sortable>
  if selection.window is some(window) {
    <WindowDetail key={window.id} window={window} frame={playhead.frame}/>
  }
}

view WindowButton(window: MockWindow, is_open: Bool) {
  <button
    class="plain summary"
    aria-label="Edit {window.title}"
    aria-expanded={is_open}
    on.click={selection.choose_window(if is_open { none } else { window.id })}
  >
    <strong>{window.title}</strong>
    <span class="muted">" {window.rows.count(row => row.is_private)} private"</span>
  </button>
}

view WindowDetail(window: MockWindow, frame: Frame) {
  pose = window.pose_at(frame)

  <section class="detail" aria-label={window.title}>
    <div class="fields">
      <label>"Title" <input value={window.title} on.change={windows.revise(:title(value))}/></label>
      <IconButton icon={icons.trash_2} label="Delete window" on.click={windows.delete()}/>
    </div>
    <WindowSizeFields window={window}/>
    <SpanFields span={window.span} on.set={windows.change(it => it.span = value)}/>
    <h3>"On frame {frame}"</h3>
    if not window.span.has(frame) { <p class="warning">"The window is closed on this frame."</p> }
    <PoseFields key={frame} pose={pose} max_scroll={window.max_scroll()}/>
    <Keyframes
      frames={window.path.frames()}
      on.add={windows.change(it => it.path.set(value, it.pose_at(value)))}
      on.remove={windows.change(it => it.path.remove(value))}
    />
    <Marks marks={window.marks} frame={frame}/>
    <h3>"Rows"</h3>
    <Rows rows={window.rows}/>
  </section>
}

view WindowSizeFields(window: MockWindow) {
  <div class="fields">
    <NumberField
      label="Width"
      number={window.width}
      least={least_width}
      most={screen.width()}
      on.set={windows.revise(:width(value))}
    />
    <NumberField
      label="Height"
      number={window.height}
      least={least_height}
      most={screen.height()}
      on.set={windows.revise(:height(value))}
    />
  </div>
}

view PoseFields(pose: Pose, max_scroll: Int) {
  <div class="fields">
    <CornerFields
      corner={Pixel { x: pose.x, y: pose.y }}
      on.set={windows.place(Pose { ..pose, x: value.x, y: value.y })}
    />
    <NumberField
      label="Scroll"
      number={pose.scroll}
      least={0}
      most={max_scroll}
      on.set={windows.place(Pose { ..pose, scroll: value })}
    />
  </div>
}

// The frames on which the window comes to the front, and a button to add the playhead's.
view Marks(marks: [Frame], frame: Frame) {
  <FrameButtons aria-label="Marks" tabindex="-1">
    for i, mark in marks key i {
      <span class="mark">
        <button
          class="small"
          aria-label="Go to mark {mark}"
          aria-pressed={mark == frame}
          on.click={playhead.seek(mark)}
        >
          <Icon name={icons.bring_to_front}/>"{mark}"
        </button>
        <IconButton
          class="small"
          icon={icons.x}
          label="Remove mark {mark}"
          on.click={windows.change(it => it.remove_mark(mark))}
        />
      </span>
    }
    <button class="small ghost" on.click={windows.change(it => it.bring_to_front(frame))}>
      <Icon name={icons.bring_to_front}/>"Bring to front"
    </button>
  </FrameButtons>
}
