import ./audit { judge, judge_all, leaks_in_order }
import ./fix { accept }
import ./fix_all { fix_all }
import ./mask { mask_boxes }
import ./project { Project }
import ./recording { Pose }
import ./rect { Rect }
import ./scenes { Scene, frames, pin, pin_box, recording_of, still_mask, window_at }

fn first_proposals(recording: Recording, masks: [Mask]) -> List<Fix> {
  propose(recording, masks, leaks_in_order(judge_all(recording, masks))[0])
}

test "a field that stands still gets a mask with one keyframe" {
  fixes = first_proposals(recording_of([window_at(0, 0)]), [])
  expect fixes.map(fix => fix.mask.path) == [Track(0, Rect(108, 40, 56, 32))]
}

test "a mask that starts late is stretched back, and a distant one is left alone" {
  masks = [
    still_mask(Rect(500, 300, 50, 50), frames(0, 11)),
    still_mask(pin_box.padded(2), frames(1, 11)),
  ]
  best = first_proposals(recording_of([window_at(0, 0)]), masks)[0]
  expect best == Fix { mask: Mask { ..masks[1], span: frames(0, 11) }, replaces: 1 }
  expect best.new_keys(masks).is_empty()
  expect best.cost(masks) == 52 * 28
}

test "a field that runs far from its mask is better followed by a new one" {
  var window = window_at(0, 0)
  window.path.set(11, Pose { x: 600, y: 400 })
  fixes = first_proposals(recording_of([window]), [still_mask(pin_box, frames(0, 11))])
  expect fixes.map(fix => fix.replaces) == [none, 0]
}

test "a fix for a mask that has since been moved is refused" {
  var masks: List<Mask> = [still_mask(pin_box, frames(1, 11))]
  stale = first_proposals(recording_of([window_at(0, 0)]), masks)[0]
  masks[0].path.set(11, Rect(400, 400, 10, 10))
  expect not accept(edit masks, stale)
}

fn still_covers(before: [Mask], after: [Mask]) -> Bool {
  for frame in 0..12 {
    for box in mask_boxes(before, frame) {
      if not region.without(box, mask_boxes(after, frame)).is_empty() { return false }
    }
  }

  true
}

test "each proposal closes its leak, keeps all cover and keeps each keyframe" (scene: Scene) {
  (recording, before) = (scene.recording(), scene.all_masks())
  for leak in leaks_in_order(judge_all(recording, before)) {
    for fix in propose(recording, before, leak) {
      var after = copy before
      expect accept(edit after, fix)
      expect still_covers(before, after)
      for frame in leak.span.first..=leak.span.last {
        expect exposed(recording, after, leak.field, frame).is_empty()
      }

      expect after.size == before.size + Int(fix.replaces is none)
      for at, mask in before {
        expect at == fix.replaces or after[at] == mask
        expect mask.path.keys.all(key => after[at].path.has_key(key.frame))
      }
    }
  }
}

test "no proposal strays from its field and the mask that it stretches" (scene: Scene) {
  (recording, masks) = (scene.recording(), scene.all_masks())
  for leak in leaks_in_order(judge_all(recording, masks)) {
    for fix in propose(recording, masks, leak) {
      for frame in fix.mask.span.first..=fix.mask.span.last {
        var wanted = mask_boxes(masks.filter(mask => mask.id == fix.mask.id), frame)
        if leak.span.has(frame) { wanted.append(exposed(recording, [], leak.field, frame)) }
        expect region.bounds(wanted) is some(room)
          and room.padded(8).encloses(fix.mask.box_at(frame))
      }
    }
  }
}

test "fixing all leaves every field safe" (scene: Scene) {
  var masks = scene.all_masks()
  fix_all(scene.recording(), edit masks)
  expect judge_all(scene.recording(), masks).all(verdict => verdict.is_safe())
  expect still_covers(scene.all_masks(), masks)
}

fn fixed_one_by_one(recording: Recording, take masks: List<Mask>) -> List<Mask> {
  for field in recording.private_fields() {
    while judge(recording, masks, field).leaks.first() is some(span) {
      accept(edit masks, propose(recording, masks, Leak { field, span })[0])
    }
  }

  masks
}

test "fixing all adds no more than accepting each best fix in turn" (scene: Scene) {
  var project = Project(scene.recording(), scene.all_masks())
  project.fix_all()
  expect project.masks == fixed_one_by_one(scene.recording(), scene.all_masks())
}

test "fixing all allows for a fix that shortens the next leak" {
  var window = window_at(0, 0)
  window.path.set(1, Pose { x: 2, y: 2 })
  var drifting = still_mask(Rect(113, 46, 50, 24), frames(0, 11))
  drifting.path.set(9, pin_box.moved(0, -1))
  before: List<Mask> = [drifting, still_mask(pin_box.moved(0, 1), frames(0, 11))]
  var masks = copy before
  fix_all(recording_of([window]), edit masks)
  expect masks == fixed_one_by_one(recording_of([window]), before)
}
