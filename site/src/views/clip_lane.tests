import test_tabs { BrowserTab, css, open_tab, role }
import ../page { listed_leaks, pull_lane, verdict }

with test_tabs

fn slide(tab: BrowserTab, lane: Str, from: F64, by: F64) {
  pull_lane(tab, lane, from, by)
  tab.pointer_up()
}

test "the ends of a mask are dragged to other frames" {
  tab = open_tab("/")
  slide(tab, "Card mask 2", 237.0, -11.0)
  expect tab.value("First frame") == "230" and verdict(tab).starts_with("4 leaks")
  slide(tab, "Phone mask", 152.0, 160.0)
  expect tab.value("Last frame") == "299"
}

test "a keyframe is dragged to another frame, but not onto its neighbor" {
  tab = open_tab("/")
  slide(tab, "Email mask", 85.5, -45.0)
  expect tab.is_disabled("Undo")
  slide(tab, "Email mask", 85.5, -65.0)
  expect tab.texts(css(".keyframes button")) == ["20", "40", "Remove keyframe"]
}

test "a drag ends if its lane goes away" {
  tab = open_tab("/")
  tab.click(role(:tab, "Recording"))
  pull_lane(tab, "Live chat", 17.0, 183.0)
  tab.press("n")
  tab.pointer_up()
  expect listed_leaks(tab).has("Address frames 20–299 280 frames")
}
