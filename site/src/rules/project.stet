// A recording, with the masks that have been put on it.
import json { Json }
import ./mask { Mask, unused_id }
import ./recording { MockWindow, Recording }
import ./rect { KeyRect }
import ./span { Frame }
import ./track { Track }

pub data Project { recording: Recording, masks: List<Mask> = [] }
pub Project is Json

pub fn Project.mask(self, id: Int?) -> Mask? { @masks.first_where(mask => mask.id == id) }

// A new mask lasts for the whole recording, which is the safe way to be wrong.
pub fn Project.add_mask(edit self, frame: Frame, box: KeyRect) {
  id = unused_id(@masks)
  @masks.push(Mask { id, name: "Mask {id}", span: @recording.whole(), path: Track(frame, box) })
}

pub fn Project.change_mask(edit self, id: Int, change: fn(edit Mask)) {
  if edit @masks.first_where(mask => mask.id == id) is some(mask) { change(edit mask) }
}

pub fn Project.window(self, id: Int?) -> MockWindow? {
  @recording.windows.first_where(window => window.id == id)
}

pub fn Project.change_window(edit self, id: Int, change: fn(edit MockWindow)) {
  if edit @recording.windows.first_where(window => window.id == id) is some(window) {
    change(edit window)
  }
}
