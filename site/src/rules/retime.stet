// What dragging on the timeline does to something that has a range of frames and keyframes.
import ./span { Frame, Span }
import ./track { Track }

pub type Marker = first | last | keyframe
pub data Retime { marker: Marker, from: Size, to: Frame }

pub fn Retime.apply<T: Copy>(self, edit span: Span, edit path: Track<T>) {
  match @marker {
    :first => span = span.starting_on(@to)
    :last => span = span.ending_on(@to)
    :keyframe => {
      // A keyframe that's dropped on another stays where it was, so that neither is lost.
      if path.has_key(@to) { return }
      key = path.keys.first_where(found => found.frame == @from) else return
      path.set(@to, key.value)
      path.remove(@from)
    }
  }
}
