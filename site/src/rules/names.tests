import ./recording { MockWindow, Row }
import ./scenes { recording_of, window_at }

// An empty label is a heading, and one that begins with "-" is of a field that isn't private.
fn window(title: Str, labels: [Str]) -> MockWindow {
  rows = labels.map(label => match label.strip_prefix("-") {
    some(plain) => Row { label: plain, value: "1" }
    none => if label.is_empty() {
      Row { label }
    } else {
      Row { label, value: "1", is_private: true }
    }
  })

  MockWindow { ..window_at(0, 0), title, rows }
}

fn names_of(take windows: List<MockWindow>) -> List<Text> {
  recording = recording_of(windows)
  names = FieldNames(recording)
  recording.private_fields().map(field => names.of(field))
}

test "a label is enough unless another private field has it" {
  expect names_of([]).is_empty()
  expect names_of([window("A", ["PIN", "-PIN"]), window("B", ["-PIN", "Key"])]) == ["PIN", "Key"]
}

test "the row is added only in a window that has the label twice, and counts headings" {
  expect names_of([window("A", ["", "PIN", "-Plan", "PIN"]), window("B", ["PIN", "-PIN", "Key"])])
    == ["PIN (A, row 2)", "PIN (A, row 4)", "PIN (B)", "Key"]
}

test "fields that the title and the row don't tell apart still get their own names" {
  expect names_of([window("A", ["PIN"]), window("A", ["PIN", "PIN (A)"])])
    == ["PIN (A)", "PIN (A) #2", "PIN (A) #2 #2"]
}
