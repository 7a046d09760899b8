import test_tabs { BrowserTab, css, open_tab, role }

with test_tabs

// A tab on frame 50 of the refund, for a mouse or a finger, with a mask's or a window's card open.
fn tab_editing(panel: Str, owner: Str, is_finger: Bool, browser: Str = "tab") -> BrowserTab {
  tab = open_tab("/", browser: browser)
  if is_finger { tab.resize(390, 800) } else { tab.resize(1400, 800) }
  tab.click(role(:tab, panel))
  tab.click("Edit {owner}")
  tab
}

// `along` is how far across the button the press is, from 0 to 1.
fn press(tab: BrowserTab, button: Str, along: F64, is_finger: Bool) {
  box = tab.bounding_box(button)
  (x, y) = (box.width * along, box.height / 2.0)
  if is_finger {
    tab.finger_down(button, x, y)
    tab.finger_up()
  } else {
    tab.point_at(button, x, y)
    tab.pointer_down()
    tab.pointer_up()
  }
}

fn keyframes(tab: BrowserTab) -> List<Text> { tab.texts(css("[aria-label^='Go to keyframe']")) }

test "a position that's typed is kept by Add keyframe, and goes with Remove keyframe" {
  set_time_limit(120s)
  is_finger = each(false, true)
  tab = tab_editing("Masks", "Phone mask", is_finger)
  tab.type("X", "300")
  press(tab, "Add keyframe", 0.5, is_finger)
  expect keyframes(tab) == ["20", "50"]

  tab.click("Export")
  tab.click("CSV")
  tab.click("Download")
  rows = tab.downloads()[0].text().lines().filter(row => row.starts_with(`"Phone mask"`))
  expect rows.last() == `"Phone mask",50,150,300,115,157,34`
  tab.click("Close")

  tab.click("Undo")
  expect keyframes(tab) == ["20"] and tab.value("X") == "663" and tab.is_disabled("Undo")
  tab.click("Redo")
  tab.type("X", "310")
  press(tab, "Remove keyframe", 0.5, is_finger)
  expect keyframes(tab) == ["20"] and tab.value("X") == "663"
}

test "Add keyframe keeps a mask's or a window's position, wherever on it the press is" {
  set_time_limit(120s)
  (panel, owner, y) = each(("Masks", "Name mask", "257"), ("Recording", "Notice", "272"))
  is_finger = each(false, true)
  tab = tab_editing(panel, owner, is_finger)
  for along in [0.05, 0.3, 0.5, 0.7, 0.95] {
    tab.type("X", "300")
    press(tab, "Add keyframe", along, is_finger)
    expect keyframes(tab).has("50") and (tab.value("X"), tab.value("Y")) == ("300", y)
    tab.click("Undo")
    expect tab.is_disabled("Undo")
  }
}
