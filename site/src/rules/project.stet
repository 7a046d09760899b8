// A recording, with the masks that have been put on it.
import json { Json }
import ./fix { Fix, accept, keeps_cover }
import ./fix_all { fix_all, is_all_sealed }
import ./ids { have_own_ids, unused_id }
import ./length {
  Resize, are_same_leaks, are_same_masks, are_same_windows, ends_within, the_same_fields_leak,
}
import ./mask { Mask, lie_within }
import ./recording { Blueprint, MockWindow, Pose, Recording }
import ./rect { KeyRect }
import ./revision { Revision, moves_alike }
import ./span { Frame, Length }
import ./track { Track }

pub type Project { pub readonly recording: Recording, pub readonly masks: List<Mask> = [] }
  // No mask is on, or has a keyframe, after the recording has ended.
  claim lie_within(@masks, @recording.frames)
  // The page finds a mask or a window by its id, so deleting one that shared it would delete both.
  claim have_own_ids(@masks) and have_own_ids(@recording.windows)

pub Project is Json

pub fn Project.new(take recording: Recording, take masks: List<Mask>) -> Project {
  require lie_within(masks, recording.frames)
  require have_own_ids(masks) and have_own_ids(recording.windows)

  Project { recording, masks }
}

pub fn Project.mask(self, id: Int?) -> Mask? { @masks.first_where(mask => mask.id == id) }

// A new mask lasts for the whole recording, which is the safe way to be wrong.
pub fn Project.add_mask(edit self, frame: Frame, box: KeyRect) {
  require frame < @recording.frames
  claim @masks.last() is some(added) and identical(@masks, old @masks + [added])

  id = unused_id(@masks)
  @masks.push(Mask { id, name: "Mask {id}", span: @recording.whole(), path: Track(frame, box) })
}

pub fn Project.remove_mask(edit self, id: Int) {
  claim every mask in old @masks { @masks.has(mask) == (mask.id != id) }
  claim @masks.size >= old @masks.size - 1

  @masks.retain(mask => mask.id != id)
}

pub fn Project.change_mask(edit self, id: Int, change: fn(edit Mask)) {
  claim @masks.size == old @masks.size
  claim every i, mask in old @masks { mask.id == id or identical(@masks[i], mask) }

  at = @masks.find_where(mask => mask.id == id) else return
  var changed = copy @masks[at]
  change(edit changed)
  if not changed.lies_within(@recording.frames) { panic("the controls stop at the last frame") }
  if changed.id != id { panic("no control changes an id") }
  @masks[at] = changed
}

pub fn Project.accept(edit self, fix: Fix) {
  require fix.mask.lies_within(@recording.frames)
  claim @recording == old @recording and keeps_cover(old @masks, @masks)
  claim if fix.only_adds_to(old @masks) and fix.has_own_id(old @masks) {
    fix.is_the_only_change(old @masks, @masks)
  } else {
    identical(self, old self)
  }

  if fix.has_own_id(@masks) { accept(edit @masks, fix) }
}

pub fn Project.fix_all(edit self) {
  claim @recording == old @recording and keeps_cover(old @masks, @masks)
  claim is_all_sealed(@recording, @masks)

  fix_all(@recording, edit @masks)
}

pub fn Project.set_length(edit self, frames: Length) {
  claim @recording.frames == frames
  claim every window in @recording.windows { ends_within(window, frames) }

  // A frame that's kept is as it was, and a new one is as the last one was.
  claim every now in 0..frames {
    then = min(now, old @recording.frames - 1)
    are_same_windows(@recording, now, old @recording, then)
      and are_same_masks(@masks, now, old @masks, then)
      and are_same_leaks(@recording, @masks, now, old @recording, old @masks, then)
  }

  resize = Resize(@recording.frames, frames)
  (recording, masks) = (resize.recording(@recording), resize.masks(@masks))
  prove every now in 0..frames {
    are_same_leaks(recording, masks, now, @recording, @masks, min(now, resize.last_kept))
  } by {
    the_same_fields_leak(recording, masks, now, @recording, @masks, min(now, resize.last_kept))
  }

  self = Project { recording, masks }
}

// The names of the windows and masks that a new length would remove.
pub fn Project.lost_at_length(self, frames: Length) -> List<Text> {
  resize = Resize(@recording.frames, frames)
  @recording.windows.filter(window => not resize.keeps(window.span)).map(window => window.title)
    + @masks.filter(mask => not resize.keeps(mask.span)).map(mask => mask.name)
}

pub fn Project.window(self, id: Int?) -> MockWindow? {
  @recording.windows.first_where(window => window.id == id)
}

// Each new window is set off from the last, so that it doesn't hide that one exactly.
pub fn Project.add_window(edit self, frame: Frame, blueprint: Blueprint) {
  claim @recording.windows.last() is some(added)
    and identical(@recording.windows, old @recording.windows + [added])
    and (every other in old @recording.windows { other.title != added.title })

  id = unused_id(@recording.windows)
  cascade = 24 * (id % 5)
  pose = Pose { x: 160 + cascade, y: 24 + cascade }
  var window = blueprint.window(id, @recording.whole(), Track(frame, pose))
  window.title = unused_title(@recording.windows, blueprint.title, id)
  @recording.windows.push(window)
}

// A title that's taken gets the first number, from `first_number` on, that makes it free.
fn unused_title(windows: [MockWindow], wanted: Str, first_number: Int) -> Text {
  var title: Text = wanted
  var number = first_number
  while windows.any(window => window.title == title) {
    title = "{wanted} {number}"
    number += 1
  }

  title
}

pub fn Project.remove_window(edit self, id: Int) {
  claim every window in old @recording.windows {
    @recording.windows.has(window) == (window.id != id)
  }

  claim @recording.windows.size >= old @recording.windows.size - 1

  @recording.windows.retain(window => window.id != id)
}

pub fn Project.change_windows(edit self, change: fn(edit List<MockWindow>)) {
  var changed = copy @recording.windows
  change(edit changed)
  if not have_own_ids(changed) { panic("no control changes an id") }
  @recording.windows = changed
}

pub fn Project.change_window(edit self, id: Int, change: fn(edit MockWindow)) {
  @change_windows(windows => {
    if edit windows.first_where(window => window.id == id) is some(window) { change(edit window) }
  })
}

pub fn Project.revise_window(edit self, id: Int, revision: Revision) {
  claim if fails { identical(self, old self) }
  claim identical(@masks, old @masks) and @recording.frames == old @recording.frames
  claim @recording.windows.size == old @recording.windows.size
  claim every at, window in old @recording.windows {
    if window.id == id {
      moves_alike(@recording.windows[at], window)
    } else {
      identical(@recording.windows[at], window)
    }
  }

  claim if old @recording.windows.all_distinct(window => window.title) {
    @recording.windows.all_distinct(window => window.title)
  }

  at = @recording.windows.find_where(window => window.id == id) else return
  var revised = copy @recording.windows[at]
  revision.apply(edit revised, @recording.windows)
  @recording.windows[at] = revised
}
