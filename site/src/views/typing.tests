import test_tabs { BrowserTab, css, open_tab, role }
import ../page { keyframes, open_card, saved_work, seek }

with test_tabs

// What comes straight after the typing. After Enter, a press is by the mouse.
type Way = enter | mouse | finger

// Presses on a point of something, moves `across` to the right, and lets go.
fn press(tab: BrowserTab, way: Way, target: Str, x: F64, y: F64, across: F64 = 0.0) {
  if way == :finger {
    tab.finger_down(target, x, y)
    if across != 0.0 { tab.finger_move(target, x + across, y) }
    tab.finger_up()
  } else {
    tab.point_at(target, x, y)
    tab.pointer_down()
    if across != 0.0 { tab.point_at(target, x + across, y) }
    tab.pointer_up()
  }
}

// `along` is how far across the button the press is, from 0 to 1.
fn press_button(tab: BrowserTab, way: Way, button: Str, along: F64) {
  box = tab.bounding_box(button)
  press(tab, way, button, box.width * along, box.height / 2.0)
}

// A finger gets a phone's screen, where the buttons are laid out differently.
fn open_card_for(tab: BrowserTab, way: Way, panel: Str, owner: Str) {
  tab.resize(if way == :finger { 390 } else { 1400 }, 800)
  open_card(tab, panel, owner)
}

// Takes the steps in a new browser for each way.
fn expect_each_way_saves_the_same(steps: fn(BrowserTab, Way)) {
  var saved = List<Text>()
  for way in Way.all {
    tab = open_tab("/", browser: way.name)
    steps(tab, way)
    saved.push(saved_work(tab))
  }

  expect saved[1] == saved[0]
  expect saved[2] == saved[0]
}

test "a position that's typed is kept by Add keyframe, and goes with Remove keyframe" {
  set_time_limit(120s)
  way = each(Way.mouse, Way.finger)
  tab = open_tab("/")
  open_card_for(tab, way, "Masks", "Phone mask")
  tab.type("X", "300")
  press_button(tab, way, "Add keyframe", 0.5)
  expect keyframes(tab) == ["20", "50"]

  tab.click("Export")
  tab.click("CSV")
  tab.click("Download")
  rows = tab.downloads()[0].text().lines().filter(row => row.starts_with(`"Phone mask"`))
  expect rows.last() == `"Phone mask",50,150,300,115,157,34`
  tab.click("Close")

  tab.click("Undo")
  expect keyframes(tab) == ["20"] and tab.value("X") == "663" and tab.is_disabled("Undo")
  tab.click("Redo")
  tab.type("X", "310")
  press_button(tab, way, "Remove keyframe", 0.5)
  expect keyframes(tab) == ["20"] and tab.value("X") == "663"
}

test "Add keyframe keeps a mask's or a window's position, wherever on it the press is" {
  set_time_limit(120s)
  (panel, owner, y) = each(("Masks", "Name mask", "257"), ("Recording", "Notice", "272"))
  way = each(Way.mouse, Way.finger)
  tab = open_tab("/")
  open_card_for(tab, way, panel, owner)
  for along in [0.05, 0.3, 0.5, 0.7, 0.95] {
    tab.type("X", "300")
    press_button(tab, way, "Add keyframe", along)
    expect keyframes(tab).has("50") and (tab.value("X"), tab.value("Y")) == ("300", y)
    tab.click("Undo")
    expect tab.is_disabled("Undo")
  }
}

// Entering any of these changes what the buttons say, or moves them.
const typings: List<(Text, Text, Text, Text)> = [
  ("Masks", "Phone mask", "Height", "60"),
  ("Masks", "Phone mask", "First frame", "60"),
  ("Masks", "Name mask", "Name", "A name that's long enough to take 2 lines"),
  ("Recording", "Help desk", "Scroll", "30"),
  ("Recording", "Help desk", "Last frame", "10"),
]

test "a press under the fields saves what it would have after Enter, whatever was typed" {
  set_time_limit(120s)
  (panel, owner, field, entry) = typings[each(0..typings.size)]
  button = each("Add keyframe", "Remove keyframe", "Bring to front")
  if button == "Bring to front" and panel == "Masks" { return }

  expect_each_way_saves_the_same((tab, way) => {
    open_card_for(tab, way, panel, owner)
    if button == "Remove keyframe" { tab.click("Add keyframe") }
    tab.type(role(:field, field), entry)
    if way == :enter {
      // A position sets the keyframe itself, which leaves nothing to add.
      tab.press("enter")
      if tab.is_visible(button) { tab.click(button) }
    } else {
      press_button(tab, way, button, 0.9)
    }

    expect button != "Add keyframe" or keyframes(tab).has("50")
  })
}

test "a press that follows some typing saves just what it would after Enter" {
  set_time_limit(120s)
  (panel, owner, field, entry) = each(
    ("Masks", "Phone mask", "Name", "Mobile"),
    ("Masks", "Phone mask", "Last frame", "200"),
    ("Masks", "Phone mask", "Width", "200"),
    ("Recording", "Live chat", "Y", "60"),
  )

  // These are the same mask or window, another, the desktop and the ruler.
  (selector, x, y) = each(
    ("#screen", 700.0, 130.0),
    ("#screen", 200.0, 275.0),
    ("#screen", 700.0, 500.0),
    (".ruler .track", 300.0, 10.0),
  )

  expect_each_way_saves_the_same((tab, way) => {
    open_card(tab, panel, owner)
    tab.type(role(:field, field), entry)
    if way == :enter { tab.press("enter") }
    press(tab, way, css(selector), x, y, across: 30.0)
  })
}

test "a length that's typed leaves no keyframe or mark past the end, whatever is pressed" {
  tab = open_tab("/")
  open_card_for(tab, :mouse, "Recording", "Help desk")
  seek(tab, 290)
  tab.type("Length", "280")
  press_button(tab, each(Way.mouse, Way.finger), each("Add keyframe", "Bring to front"), 0.5)
  expect tab.value("Length") == "280"
  expect tab.texts(css(".keyframes button")).all(label => (label.to_int() else 0) < 280)
}
