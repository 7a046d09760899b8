// What dragging on the timeline does to a project.
import ./project { Project }
import ./span { Frame, Span }
import ./track { Track }

// Whatever has a range of frames and keyframes.
pub type Clip = mask(id: Int) | window(id: Int)
pub type Marker = first | last | keyframe
pub data Retime { clip: Clip, marker: Marker, from: Size, to: Frame }

pub fn Retime.apply(self, edit project: Project) {
  match @clip {
    :mask(id) => project.change_mask(id, it => @move_marker(edit it.span, edit it.path))
    :window(id) => project.change_window(id, it => @move_marker(edit it.span, edit it.path))
  }
}

fn Retime.move_marker<T: Copy>(self, edit span: Span, edit path: Track<T>) {
  match @marker {
    :first => span = span.starting_on(@to)
    :last => span = span.ending_on(@to)
    :keyframe => {
      // A keyframe that's dropped on another stays where it was, so that neither is lost.
      if path.has_key(@to) { return }
      key = path.keys.first_where(found => found.frame == @from) else return
      path.set(@to, key.value)
      path.remove(@from)
    }
  }
}
