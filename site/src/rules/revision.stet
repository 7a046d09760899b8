// The moderator's edits to what a window is, as opposed to where it goes. The limits are on these
// edits and not on the types, so that work that was saved without them still opens.
import unicode
import ./recording { MockWindow }

pub const least_width = 160
pub const least_height = 68
const longest_name = 40

pub type Width = Int where least_width <= it <= 960
pub type Height = Int where least_height <= it <= 540

pub type Revision = title(Text) | width(Width) | height(Height)

pub table Refusal | reason: Str {
  bad_title       | "A title has 1 to 40 characters."
  taken_title     | "Another window has that title."
}

// `all` is the recording's windows, including this one.
pub fn Revision.apply(self, edit window: MockWindow, all: [MockWindow]) {
  match self {
    :title(typed) => {
      title = name_from(typed) else fail Refusal.bad_title
      if all.any(other => other.id != window.id and other.title == title) {
        fail Refusal.taken_title
      }

      window.title = title
    }
    :width(width) => window.width = width
    :height(height) => window.height = height
  }
}

fn name_from(typed: Str) -> Text? {
  name = unicode.trim(typed)
  if 1 <= name.char_count() <= longest_name { name } else { none }
}
