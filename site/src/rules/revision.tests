import ./scenes { window_at }

fn revised(take window: MockWindow, revision: Revision) -> MockWindow {
  revision.apply(edit window, [])
  window
}

test "a label has 1 to 40 characters, and a value up to 80, however many bytes they take" {
  (window, letter) = (window_at(0, 0), each("x", "界", "🔑"))
  expect revised(window, :label(0, letter.repeat(40))).rows[0].label == letter.repeat(40)
  expect revised(window, :label(0, letter.repeat(41))) fails Refusal.bad_label
  expect revised(window, :label(0, " ")) fails Refusal.bad_label
  expect revised(window, :value(0, letter.repeat(80))).rows[0].value == letter.repeat(80)
  expect revised(window, :value(0, letter.repeat(81))) fails Refusal.long_value
}

test "a value that's only spaces is no value" {
  expect revised(window_at(0, 0), :value(0, " \u{a0}")) fails Refusal.emptied_private
  expect revised(window_at(0, 0), :value(1, " \u{a0}")).rows[1] == Row { label: "Plan" }
}

test "a window takes 60 rows, and each new one is private and last" {
  var window = window_at(0, 0)
  for _ in 0..58 { window = revised(window, :add_row) }
  expect window.rows[59] == Row { label: "Field 60", value: "Stand-in value", is_private: true }
  expect revised(window, :add_row) fails Refusal.too_many_rows
}
