// A lane for each private field and each mask, under a ruler.
import icons { Icon }
import ../rules/audit { Leak, Verdict, judge }
import ../rules/mask { Mask }
import ../rules/recording { Field, MockWindow }
import ../rules/span { frames_a_second }
import ../state/editor
import ../state/fixes
import ../state/playhead
import ../state/selection
import ./clip_lane { ClipLane }
import ./lanes { Bar, Diamond, Lane, middle_of, percent }

pub view Timeline() {
  <section class="timeline" aria-label="Timeline">
    <Ruler/>
    <div class="group">
      for verdict in editor.verdicts {
        <FieldLane verdict={verdict}/>
        if selection.leak?.field == verdict.field { <ProposalLane/> }
      }
    </div>
    <div class="group">
      if selection.panel == :recording {
        for window in editor.recording.windows.reversed() { <WindowLane window={window}/> }
      } else {
        if editor.masks.is_empty() {
          <p class="hint muted">"There are no masks yet. Drag on the picture to draw one."</p>
        }
        for mask in editor.masks { <MaskLane mask={mask}/> }
      }
    </div>
  </section>
}

view Ruler() {
  step = frames_a_second * editor.recording.frames.ceil_div(10 * frames_a_second)

  <Lane class="ruler">
    view name() { "Frame" }
    for tick in 0..editor.recording.frames.ceil_div(step) {
      <span class="tick" style.left="{middle_of(tick * step)}%">"{tick * step}"</span>
    }
    <input
      type="range"
      class="sr-only"
      aria-label="Playhead"
      min="0"
      max={playhead.last_frame}
      value={playhead.frame}
      on.input={playhead.seek(value)}
    />
  </Lane>
}

view FieldLane(verdict: Verdict) {
  label = editor.field_names.of(verdict.field)

  <Lane role="group" aria-label="{label} {if verdict.is_safe() { "is safe" } else { "leaks" }}">
    view name() {
      if verdict.is_safe() {
        <Icon class="safe" name={icons.shield_check}/>
      } else {
        <Icon class="leaky" name={icons.eye}/>
      }
      <span>{label}</span>
    }
    <InView field={verdict.field}/>
    for span in verdict.leaks key span.first {
      <LeakBar leak={Leak { field: verdict.field, span }}/>
    }
  </Lane>
}

// A field is in view on the frames where it would leak if there were no masks.
view InView(field: Field) {
  live spans = judge(editor.recording, [], field).leaks

  for span in @spans key span.first { <Bar class="in-view" span={span}/> }
}

view LeakBar(leak: Leak) {
  <button
    class="plain leak"
    class.open={selection.leak == leak}
    tabindex="-1"
    aria-label="Leak of {leak.label(editor.field_names)}"
    data-tip={leak.label(editor.field_names)}
    style.left="{percent(F64(leak.span.first))}%"
    style.width="{percent(F64(leak.span.length()))}%"
    on.click={selection.open_leak(leak)}
  ></button>
}

view ProposalLane() {
  proposal = fixes.previewed else return

  <Lane class="proposal">
    view name() { <Icon name={icons.corner_down_right}/> "Proposed fix" }
    <Bar class="proposed" span={proposal.mask.span}/>
    for key in proposal.new_keys(editor.masks) key key.frame {
      <Diamond owner="Proposed fix" frame={key.frame} on.pointerdown={playhead.seek(key.frame)}/>
    }
  </Lane>
}

view MaskLane(mask: Mask) {
  <ClipLane
    clip={:mask(mask.id)}
    title={mask.name}
    icon={icons.rectangle_horizontal}
    span={mask.span}
    frames={mask.path.frames()}
    is_selected={selection.mask?.id == mask.id}
    on.pick={selection.choose_mask(mask.id)}
  />
}

view WindowLane(window: MockWindow) {
  <ClipLane
    clip={:window(window.id)}
    title={window.title}
    icon={icons.app_window}
    span={window.span}
    frames={window.path.frames()}
    marks={window.marks}
    is_selected={selection.window?.id == window.id}
    on.pick={selection.choose_window(window.id)}
  />
}

pub view Legend() {
  <p class="legend muted wide-only">
    <span class="swatch leaking"></span>"Leaking"
    <span class="swatch in-view"></span>"Covered"
    <span class="swatch"></span>"Out of view"
  </p>
}
