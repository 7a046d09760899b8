import test_tabs { BrowserTab, css, open_tab, role }
import ../page { keyframes, listed_leaks, pull_lane, values, verdict }

with test_tabs

fn slide(tab: BrowserTab, lane: Str, from: F64, by: F64) {
  pull_lane(tab, lane, from, by)
  tab.pointer_up()
}

test "the ends of a mask are dragged to other frames" {
  tab = open_tab("/")
  slide(tab, "Card mask 2", 237.0, -11.0)
  expect tab.value("First frame") == "230" and verdict(tab).starts_with("4 leaks")
  slide(tab, "Phone mask", 152.0, 160.0)
  expect tab.value("Last frame") == "299"
}

test "a keyframe is dragged to another frame, but not onto its neighbor" {
  tab = open_tab("/")
  slide(tab, "Email mask", 85.5, -45.0)
  expect tab.is_disabled("Undo")
  slide(tab, "Email mask", 85.5, -65.0)
  expect tab.texts(css(".keyframes button")) == ["20", "40", "Remove keyframe"]
}

test "a window's end and its keyframe are dragged too, and the leaks follow" {
  tab = open_tab("/")
  tab.click(role(:tab, "Recording"))
  untouched: List<Text> = [
    "Address frames 20–299 280 frames",
    "Email frames 42–60 19 frames",
    "Email frames 66–83 18 frames",
  ]
  slide(tab, "Notice", 241.0, -10.0)
  expect values(tab, ["First frame", "Last frame"]) == "200 229"
  expect listed_leaks(tab)
    == untouched + ["Phone frames 134–299 166 frames", "Card frames 230–240 11 frames"]

  tab.click("Undo")
  slide(tab, "Live chat", 130.5, 10.0)
  expect keyframes(tab) == ["140", "170"]
  expect listed_leaks(tab)
    == untouched + ["Phone frames 143–299 157 frames", "Card frame 240 1 frame"]
}

test "a press on a lane becomes a drag past three pixels, and stays one if it comes back" {
  tab = open_tab("/")
  track = css("[aria-label='Lane of Phone mask'] .track")
  x = (tab.bounding_box(track).width * 20.5 / 300.0).round()
  (moves, frame) = each(([3.0, 3.0], "20"), ([9.0, 3.0], "21"))
  tab.point_at(track, x, 11.0)
  tab.pointer_down()
  for move in moves { tab.point_at(track, x + move, 11.0) }
  tab.pointer_up()
  expect keyframes(tab) == [frame]
}

test "a drag ends if its lane goes away" {
  tab = open_tab("/")
  tab.click(role(:tab, "Recording"))
  pull_lane(tab, "Live chat", 17.0, 183.0)
  tab.press("n")
  tab.pointer_up()
  expect listed_leaks(tab).has("Address frames 20–299 280 frames")
}
