// The list of masks, and exact numbers for the one that's selected.
import icons { Icon }
import ../rules/mask { Mask }
import ../rules/recording { screen }
import ../rules/rect { Rect }
import ../state/editor
import ../state/masks
import ../state/playhead
import ../state/selection
import ./controls { CornerFields, IconButton, Keyframes, NumberField, SpanFields }

pub view MasksPanel() {
  <div class="intro">
    <p class="muted">
      "Drag on the picture to draw a mask. Move it on another frame to set a keyframe."
    </p>
    <button on.click={masks.add()}><Icon name={icons.plus}/>"Add mask"</button>
  </div>
  <ul class="cards masks" tabindex="-1">
    for mask in editor.masks {
      <MaskItem mask={mask} is_open={selection.mask?.id == mask.id}/>
    }
  </ul>
}

view MaskItem(mask: Mask, is_open: Bool) {
  <li class.open={is_open}>
    <button
      class="plain summary"
      aria-label="Edit {mask.name}"
      aria-expanded={is_open}
      on.click={selection.choose_mask(if is_open { none } else { mask.id })}
    >
      <strong>{mask.name}</strong>
      <span class="muted">" {mask.span.label()}"</span>
    </button>
    if is_open { <MaskDetail mask={mask} frame={playhead.frame}/> }
  </li>
}

view MaskDetail(mask: Mask, frame: Int) {
  fn rename(name: Str) {
    if not name.is_blank() { masks.change(it => it.name = name.trim()) }
  }

  <div class="detail">
    <div class="fields">
      <label>"Name" <input maxlength="40" value={mask.name} on.change={rename(value)}/></label>
      <IconButton icon={icons.trash_2} label="Delete mask" on.click={masks.delete()}/>
    </div>
    <SpanFields span={mask.span} on.set={masks.change(it => it.span = value)}/>
    <h3>"On frame {frame}"</h3>
    if not mask.span.has(frame) { <p class="warning">"The mask is off on this frame."</p> }
    <BoxFields key={frame} box={mask.box_at(frame)}/>
    <Keyframes
      frames={mask.path.frames()}
      on.add={masks.change(it => it.path.set(value, it.box_at(value)))}
      on.remove={masks.change(it => it.path.remove(value))}
    />
  </div>
}

view BoxFields(box: Rect) {
  <div class="fields">
    <CornerFields
      corner={box.corner()}
      on.set={masks.place(Rect(value.x, value.y, box.width(), box.height()))}
    />
    <NumberField
      label="Width"
      number={box.width()}
      least={1}
      most={screen.width()}
      on.set={masks.place(Rect { ..box, right: box.left + value })}
    />
    <NumberField
      label="Height"
      number={box.height()}
      least={1}
      most={screen.height()}
      on.set={masks.place(Rect { ..box, bottom: box.top + value })}
    />
  </div>
}
