// What each private field is called, on the page and in the JSON.
import ./recording { Field, Recording }

pub type FieldNames { names: Map<Field, Text> }
  // No two private fields have the same name.
  claim every one, name in @names {
    every other, other_name in @names { one == other or name != other_name }
  }

pub fn FieldNames.new(recording: Recording) -> FieldNames {
  claim every field: Field { result.names.has(field) == recording.is_private(field) }
  claim terminates

  fields = recording.private_fields()
  var uses = Map<Text, Int>()
  for field in fields { uses.get_or_insert(recording.label(field), 0) += 1 }

  var names = Map<Field, Text>(), taken = Set<Text>()
  spec var longest = 0
  for field in fields {
    invariant every name in taken { name.size <= longest }
    invariant every _, name in names { taken.has(name) }

    label = recording.label(field)
    var name = if uses.get(label) == 1 { label } else { "{label} ({place(recording, field)})" }

    // A label may read like another field's name, and hand-written work may repeat a title.
    while taken.has(name) {
      decreases longest - name.size

      name.add(" #{field.window + 1}")
    }

    spec longest = max(longest, name.size)
    taken.add(name)
    names[field] = name
  }

  FieldNames { names }
}

pub fn FieldNames.of(self, field: Field) -> Text {
  @names.get(field) else panic("only a private field has a name")
}

// The field's window, and its row too if another private field there has the same label.
fn place(recording: Recording, field: Field) -> Text {
  window = recording.windows[field.window]
  label = recording.label(field)
  is_repeated = window.rows.count(row => row.is_private and row.label == label) > 1
  if is_repeated { "{window.title}, row {field.row + 1}" } else { window.title }
}
