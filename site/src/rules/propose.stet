// Proposes keyframes that close a leak.
import ./audit { Leak, exposed }
import ./fit { Target, are_one_to_a_frame, asks_for, fit, merge }
import ./fix { Fix }
import ./ids { unused_id }
import ./mask { Mask, is_covered, lie_within }
import ./names { FieldNames }
import ./recording { Field, Recording }
import ./rect { KeyRect, Pixel }
import ./region
import ./track { Track }

// A fix leaves this much room round a field, which lets it get by with far fewer keyframes.
const margin = 4

// Away from the leak, a stretched mask may grow by this much, as its edges are rounded outward.
const rounding_slack = 2

// The ways to close a leak, with the best first.
pub fn propose(recording: Recording, masks: [Mask], leak: Leak) -> List<Fix> {
  claim terminates
  claim result.size > 0
  claim every fix in result {
    fix.only_adds_to(masks) and fix.closes(recording, masks, leak) and fix.has_own_id(masks)
  }

  claim if leak.is_open(recording, masks) {
    every fix in result { fix.is_snug(recording, masks, leak) }
  }

  claim if leak.span.last < recording.frames and lie_within(masks, recording.frames) {
    every fix in result { fix.mask.lies_within(recording.frames) }
  }

  follower = new_mask(recording, masks, leak)
  at = nearest_mask(recording, masks, leak) else return [follower]
  stretched = stretch(recording, masks, leak, at)

  // One mask is tidier than two, unless it has to swell over much of the picture.
  is_bloated = stretched.cost(masks) > 2 * follower.cost(masks)
  if is_bloated { [follower, stretched] } else { [stretched, follower] }
}

// A new mask that follows all that's in view of the field, for as long as the leak lasts.
fn new_mask(recording: Recording, masks: [Mask], leak: Leak) -> Fix {
  claim result.replaces is none and result.closes(recording, masks, leak)
  claim result.has_own_id(masks)
  claim if leak.is_open(recording, masks) { result.is_snug(recording, masks, leak) }
  claim if leak.span.last < recording.frames { result.mask.lies_within(recording.frames) }

  targets = leak_targets(recording, [], leak)
  opening = targets.first() else panic("a leak shows something")
  mask = Mask {
    id: unused_id(masks),
    name: "{FieldNames(recording).of(leak.field)} patch",
    span: leak.span,
    path: fit(Track(opening.frame, opening.ideal), targets),
  }

  // Each frame has a target, which keeps the mask near the field.
  prove if leak.is_open(recording, masks) {
    every frame in leak.span.first..=leak.span.last { targets.any(target => target.frame == frame) }
  }

  Fix { mask, replaces: none }
}

// The mask at this position, with the keyframes and frames that it needs to take in the leak too.
fn stretch(recording: Recording, masks: [Mask], leak: Leak, at: Size) -> Fix {
  proved require at < masks.size and masks[at].span.touches(leak.span)
  claim result.only_adds_to(masks) and result.has_own_id(masks)
  claim result.closes(recording, masks, leak)
  claim if leak.is_open(recording, masks) { result.is_snug(recording, masks, leak) }
  claim if leak.span.last < recording.frames and masks[at].lies_within(recording.frames) {
    result.mask.lies_within(recording.frames)
  }

  before = masks[at]
  targets = merge(held_targets(before), leak_targets(recording, masks, leak))
  span = before.span.joined(leak.span)
  fix = Fix { mask: Mask { ..before, span, path: fit(before.path, targets) }, replaces: at }

  // The held targets keep all that the mask covered.
  prove every frame in before.span.first..=before.span.last {
    asks_for(targets, frame, before.box_at(frame))
  }

  // Each frame has a target, which keeps the mask near its room.
  prove if leak.is_open(recording, masks) {
    every frame in span.first..=span.last { targets.any(target => target.frame == frame) }
  }

  prove every target in targets { fix.is_snug_on(recording, masks, leak, target.frame) }

  fix
}

// Targets for what shows of the field.
fn leak_targets(recording: Recording, masks: [Mask], leak: Leak) -> List<Target> {
  claim asks_for_leak(result, recording, masks, leak, leak.span.last + 1)
  claim are_one_to_a_frame(result)
  claim every target in result {
    leak.span.has(target.frame)
      and target.slack == margin
      and target.ideal.is_within(margin, recording.field_box(leak.field, target.frame))
  }

  var targets = List<Target>()
  for frame in leak.span.first..leak.span.last + 1 {
    invariant asks_for_leak(targets, recording, masks, leak, frame)
    invariant every target in targets { target.frame < frame }

    needed = region.bounds(exposed(recording, masks, leak.field, frame)) else continue
    targets.push(Target { frame, needed, ideal: needed.padded(margin), slack: margin })
  }

  targets
}

spec fn asks_for_leak(
  targets: [Target],
  recording: Recording,
  masks: [Mask],
  leak: Leak,
  end: Int,
) -> Bool {
  every frame in leak.span.first..end {
    every pixel: Pixel {
      if recording.shows(leak.field, frame, pixel) and not is_covered(masks, frame, pixel) {
        any target in targets { target.frame == frame and target.needed.has(pixel) }
      }
    }
  }
}

// Targets for what a mask covers already.
fn held_targets(mask: Mask) -> List<Target> {
  claim every frame in mask.span.first..=mask.span.last {
    asks_for(result, frame, mask.box_at(frame))
  }

  claim are_one_to_a_frame(result)
  claim every target in result {
    mask.span.has(target.frame)
      and target.slack == rounding_slack
      and target.ideal == mask.box_at(target.frame)
  }

  var targets = List<Target>()
  for frame in mask.span.first..mask.span.last + 1 {
    box = mask.box_at(frame)
    targets.push(Target { frame, needed: box, ideal: box, slack: rounding_slack })
  }

  targets
}

// The mask that lies over the most of the field, during the leak or on the frame to either side.
fn nearest_mask(recording: Recording, masks: [Mask], leak: Leak) -> Size? {
  claim if result is some(at) { at < masks.size and masks[at].span.touches(leak.span) }

  contacts = masks.map(mask => contact(recording, mask, leak))
  most = try contacts.max()
  if most > 0 { contacts.find(most) } else { none }
}

fn contact(recording: Recording, mask: Mask, leak: Leak) -> Int {
  claim result == 0 or mask.span.touches(leak.span)

  first = max(leak.span.first - 1, mask.span.first)
  last = min(leak.span.last + 1, mask.span.last)
  var pixels = 0
  for frame in first..=last {
    pixels += mask.box_at(frame).overlap(recording.field_box(leak.field, frame)).area()
  }

  pixels
}
