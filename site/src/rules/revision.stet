// The moderator's edits to what a window is, as opposed to where it goes. The limits are on these
// edits and not on the types, so that work that was saved without them still opens.
import unicode
import ./recording { MockWindow, Row }

pub const least_width = 160
pub const least_height = 68
const longest_name = 40
const longest_value = 80
const most_rows = 60

pub type Width = Int where least_width <= it <= 960
pub type Height = Int where least_height <= it <= 540

// A row is given by its position.
pub type Revision =
  | title(Text)
  | width(Width)
  | height(Height)
  | add_row
  | delete_row(row: Size)
  | move_row(from: Size, to: Size)
  | label(row: Size, typed: Text)
  | value(row: Size, typed: Text)
  | privacy(row: Size, is_private: Bool)

pub table Refusal | reason: Str {
  bad_title       | "A title has 1 to 40 characters."
  taken_title     | "Another window has that title."
  too_many_rows   | "A window has up to 60 rows."
  bad_label       | "A label has 1 to 40 characters."
  long_value      | "A value has up to 80 characters."
  emptied_private | "A private field needs a value. To make it a heading, untick Private first."
  private_heading | "A row with no value is a heading, and can't be private."
}

// `all` is the recording's windows, including this one.
pub fn Revision.apply(self, edit window: MockWindow, all: [MockWindow]) {
  claim moves_alike(window, old window)
  claim if is_within_limits(old window) { is_within_limits(window) }
  claim window.title == old window.title
    or all.all(other => other.id == window.id or other.title != window.title)

  // A field never loses its tick unnoticed. Only unticking or deleting it leaves one fewer.
  claim self is :privacy(_, false) | :delete_row(_)
    or window.rows.count(row => row.is_private) >= old window.rows.count(row => row.is_private)

  match self {
    :title(typed) => {
      title = name_from(typed) else fail Refusal.bad_title
      if all.any(other => other.id != window.id and other.title == title) {
        fail Refusal.taken_title
      }

      window.title = title
    }
    :width(width) => window.width = width
    :height(height) => window.height = height
    :add_row => {
      if window.rows.size >= most_rows { fail Refusal.too_many_rows }
      label = "Field {window.rows.size + 1}"
      window.rows.push(Row { label, value: "Stand-in value", is_private: true })
    }
    :delete_row(row) => _ = window.rows.remove(row)
    :move_row(from, to) => {
      moved = window.rows.remove(from)
      window.rows.insert(to, moved)
    }
    :label(row, typed) => window.rows[row].label = name_from(typed) else fail Refusal.bad_label
    :value(row, typed) => {
      value = unicode.trim(typed)
      if value.char_count() > longest_value { fail Refusal.long_value }
      if value.is_empty() and window.rows[row].is_private { fail Refusal.emptied_private }
      window.rows[row].value = value
    }
    :privacy(row, is_private) => {
      if is_private and window.rows[row].value.is_empty() { fail Refusal.private_heading }
      window.rows[row].is_private = is_private
    }
  }
}

fn name_from(typed: Str) -> Text? {
  name = unicode.trim(typed)
  if 1 <= name.char_count() <= longest_name { name } else { none }
}

pub spec fn moves_alike(one: MockWindow, other: MockWindow) -> Bool {
  one.id == other.id
    and one.span == other.span
    and identical(one.path, other.path)
    and one.marks == other.marks
}

// The limits are README.md's, so that they don't follow the constants above.
spec fn is_within_limits(window: MockWindow) -> Bool {
  1 <= window.title.char_count() <= 40
    and 160 <= window.width <= 960
    and 68 <= window.height <= 540
    and window.rows.size <= 60
    and (every row in window.rows {
      1 <= row.label.char_count() <= 40
        and row.value.char_count() <= 80
        and not (row.is_private and row.value.is_empty())
    })
}
