import test_tabs { BrowserTab, becomes_true, css, open_tab, role }
import ../page { keyframes, saved_work, seek }

with test_tabs

// A tab on frame 50 of the refund, for a mouse or a finger, with a mask's or a window's card open.
fn tab_editing(panel: Str, owner: Str, is_finger: Bool, browser: Str = "tab") -> BrowserTab {
  tab = open_tab("/", browser: browser)
  if is_finger { tab.resize(390, 800) } else { tab.resize(1400, 800) }
  tab.click(role(:tab, panel))
  tab.click("Edit {owner}")
  tab
}

// `along` is how far across the button the press is, from 0 to 1.
fn press(tab: BrowserTab, button: Str, along: F64, is_finger: Bool) {
  box = tab.bounding_box(button)
  (x, y) = (box.width * along, box.height / 2.0)
  if is_finger {
    tab.finger_down(button, x, y)
    tab.finger_up()
  } else {
    tab.point_at(button, x, y)
    tab.pointer_down()
    tab.pointer_up()
  }
}

test "a position that's typed is kept by Add keyframe, and goes with Remove keyframe" {
  set_time_limit(120s)
  is_finger = each(false, true)
  tab = tab_editing("Masks", "Phone mask", is_finger)
  tab.type("X", "300")
  press(tab, "Add keyframe", 0.5, is_finger)
  expect keyframes(tab) == ["20", "50"]

  tab.click("Export")
  tab.click("CSV")
  tab.click("Download")
  rows = tab.downloads()[0].text().lines().filter(row => row.starts_with(`"Phone mask"`))
  expect rows.last() == `"Phone mask",50,150,300,115,157,34`
  tab.click("Close")

  tab.click("Undo")
  expect keyframes(tab) == ["20"] and tab.value("X") == "663" and tab.is_disabled("Undo")
  tab.click("Redo")
  tab.type("X", "310")
  press(tab, "Remove keyframe", 0.5, is_finger)
  expect keyframes(tab) == ["20"] and tab.value("X") == "663"
}

test "Add keyframe keeps a mask's or a window's position, wherever on it the press is" {
  set_time_limit(120s)
  (panel, owner, y) = each(("Masks", "Name mask", "257"), ("Recording", "Notice", "272"))
  is_finger = each(false, true)
  tab = tab_editing(panel, owner, is_finger)
  for along in [0.05, 0.3, 0.5, 0.7, 0.95] {
    tab.type("X", "300")
    press(tab, "Add keyframe", along, is_finger)
    expect keyframes(tab).has("50") and (tab.value("X"), tab.value("Y")) == ("300", y)
    tab.click("Undo")
    expect tab.is_disabled("Undo")
  }
}

// Entering any of these changes what the buttons say, or moves them.
const typings: List<(Text, Text, Text, Text)> = [
  ("Masks", "Phone mask", "Height", "60"),
  ("Masks", "Phone mask", "First frame", "60"),
  ("Masks", "Name mask", "Name", "A name that's long enough to take 2 lines"),
  ("Recording", "Help desk", "Scroll", "30"),
  ("Recording", "Help desk", "Last frame", "10"),
]

test "a press under the fields saves what it would have after Enter, whatever was typed" {
  set_time_limit(120s)
  (panel, owner, field, entry) = typings[each(0..typings.size)]
  button = each("Add keyframe", "Remove keyframe", "Bring to front")
  if button == "Bring to front" and panel == "Masks" { return }

  var saved = List<Text>()
  for how in ["enter", "mouse", "finger"] {
    tab = tab_editing(panel, owner, how == "finger", browser: how)
    if button == "Remove keyframe" { tab.click("Add keyframe") }
    tab.type(role(:field, field), entry)
    if how != "enter" {
      press(tab, button, 0.9, how == "finger")
    } else {
      // A position sets the keyframe itself, which leaves nothing to add.
      tab.press("enter")
      if tab.is_visible(button) { tab.click(button) }
    }

    expect button != "Add keyframe" or keyframes(tab).has("50")
    saved.push(saved_work(tab))
  }

  expect saved[1] == saved[0]
  expect saved[2] == saved[0]
}

test "Add keyframe removes none, though playback reaches one before it's let go" {
  tab = tab_editing("Masks", "Name mask", false)
  before = keyframes(tab)
  is_by_key = each(false, true)
  tab.click("Play")
  if is_by_key {
    tab.focus("Add keyframe")
    tab.key_down("space")
  } else {
    tab.hover("Add keyframe")
    tab.pointer_down()
  }

  expect becomes_true(1s, () => tab.is_visible("Remove keyframe"))
  if is_by_key { tab.key_up("space") } else { tab.pointer_up() }
  expect keyframes(tab).size == before.size + 1 and before.all(frame => keyframes(tab).has(frame))
}

test "a length that's typed leaves no keyframe or mark past the end, whatever is pressed" {
  tab = tab_editing("Recording", "Help desk", false)
  seek(tab, 290)
  tab.type("Length", "280")
  press(tab, each("Add keyframe", "Bring to front"), 0.5, each(false, true))
  expect tab.value("Length") == "280"
  expect tab.texts(css(".keyframes button")).all(label => (label.to_int() else 0) < 280)
}
