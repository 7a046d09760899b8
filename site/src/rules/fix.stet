// A fix only ever adds cover. It doesn't move a mask off any pixel, since the moderator may have
// put it there to hide something that nobody marked.
import ./audit { Leak }
import ./ids { have_own_ids }
import ./mask { Mask, is_covered, mask_boxes }
import ./recording { Recording, screen }
import ./rect { KeyRect, Pixel, Rect }
import ./region
import ./track { Keyframe }

// `replaces` is the position of the mask that this one stands in for, or none if it's a new one.
pub data Fix { mask: Mask, replaces: Size? }

pub spec fn keeps_cover(before: [Mask], after: [Mask]) -> Bool {
  every frame: Int {
    every pixel: Pixel {
      if is_covered(before, frame, pixel) { is_covered(after, frame, pixel) }
    }
  }
}

pub spec fn Fix.closes(self, recording: Recording, masks: [Mask], leak: Leak) -> Bool {
  every frame in leak.span.first..=leak.span.last {
    every pixel: Pixel {
      if recording.shows(leak.field, frame, pixel) {
        is_covered(masks, frame, pixel) or @mask.covers(frame, pixel)
      }
    }
  }
}

// A fix mustn't black out the video. Its mask has just the frames of the leak and of the mask that
// it replaces, and on each it keeps close to the field and to where that mask was. The limits are
// README.md's, so that they don't follow the constants that proposals are made with.
pub spec fn Fix.is_snug(self, recording: Recording, masks: [Mask], leak: Leak) -> Bool {
  every frame in @mask.span.first..=@mask.span.last { @is_snug_on(recording, masks, leak, frame) }
}

pub spec fn Fix.is_snug_on(
  self,
  recording: Recording,
  masks: [Mask],
  leak: Leak,
  frame: Int,
) -> Bool {
  gap = if leak.span.has(frame) { 8 } else { 2 }
  @room(recording, masks, leak, frame) is some(room) and @mask.box_at(frame).is_within(gap, room)
}

// The box round the field if it's leaking, and round the mask that's replaced if it's on.
pub spec fn Fix.room(self, recording: Recording, masks: [Mask], leak: Leak, frame: Int) -> Rect? {
  if @replaces is some(at) and masks.get(at) is some(before) and before.span.has(frame) {
    if not leak.span.has(frame) { return before.box_at(frame) }
    return before.box_at(frame).joined(recording.field_box(leak.field, frame))
  }

  if leak.span.has(frame) { recording.field_box(leak.field, frame) } else { none }
}

// A stretched mask keeps its id, and a new one has an id that's free.
pub fn Fix.has_own_id(self, masks: [Mask]) -> Bool {
  match @replaces {
    some(at) => masks.get(at)?.id == @mask.id
    none => masks.all(mask => mask.id != @mask.id)
  }
}

pub fn Fix.only_adds_to(self, masks: [Mask]) -> Bool {
  at = @replaces else return true
  before = masks.get(at) else return false
  outgrows(@mask, before)
}

fn outgrows(after: Mask, before: Mask) -> Bool {
  claim result == (every frame in before.span.first..=before.span.last {
    after.span.has(frame) and after.box_at(frame).encloses(before.box_at(frame))
  })

  for frame in before.span.first..=before.span.last {
    if not (after.span.has(frame) and after.box_at(frame).encloses(before.box_at(frame))) {
      return false
    }
  }

  true
}

// Returns false, and changes nothing, for a fix that was made for masks that have since changed.
pub fn accept(edit masks: List<Mask>, fix: Fix) -> ignorable Bool {
  claim keeps_cover(old masks, masks)
  claim result == fix.only_adds_to(old masks)
  claim if result { masks.has(fix.mask) } else { identical(masks, old masks) }
  claim if result { fix.is_the_only_change(old masks, masks) }
  claim if have_own_ids(old masks) and fix.has_own_id(old masks) { have_own_ids(masks) }

  if not fix.only_adds_to(masks) { return false }
  if fix.replaces is some(at) { masks[at] = fix.mask } else { masks.push(fix.mask) }
  true
}

pub spec fn Fix.is_the_only_change(self, before: [Mask], after: [Mask]) -> Bool {
  match @replaces {
    some(at) => at < before.size and identical(after, before.with_item_at(at, @mask))
    none => identical(after, before + [@mask])
  }
}

// How many more pixels the fix hides, on the frame where it adds the most.
pub fn Fix.cost(self, masks: [Mask]) -> Int {
  var pixels = 0
  for frame in @mask.span.first..=@mask.span.last {
    box = @mask.box_at(frame).overlap(screen)

    // On most of its frames, a stretched mask is as it was.
    if @replaces is some(at)
        and masks[at].span.has(frame)
        and masks[at].box_at(frame).encloses(box) {
      continue
    }

    pixels = max(pixels, region.area(region.without(box, mask_boxes(masks, frame))))
  }

  pixels
}

// The keyframes that the fix adds or changes.
pub fn Fix.new_keys(self, masks: [Mask]) -> List<Keyframe<KeyRect>> {
  at = @replaces else return @mask.path.keys
  @mask.path.keys.filter(key => not masks[at].path.keys.has(key))
}
