import json
import test_tabs { BrowserTab, css, open_tab, role }
import ../page {
  drawn_box, enter, listed_leaks, mask_count, open_card, says_unreadable, seek, values, verdict,
}

with test_tabs

fn set_length(tab: BrowserTab, length: Str) {
  tab.click(role(:tab, "Recording"))
  enter(tab, "Length", length)
}

fn asks_about(tab: BrowserTab, names: Str) -> Bool {
  tab.is_visible("Whatever begins after the new end will go: {names}.")
}

// The length, and how many windows and masks there are.
fn contents(tab: BrowserTab) -> (Text, Int, Int) {
  tab.click(role(:tab, "Recording"))
  (tab.value("Length"), tab.count(css(".windows .summary")), mask_count(tab))
}

// What some fields say of a window or a mask, on each of some frames.
fn numbers(tab: BrowserTab, owner: Str, fields: [Str], frames: [Int]) -> List<Text> {
  tab.click(role(:tab, if owner.ends_with("mask") { "Masks" } else { "Recording" }))
  tab.click("Select {owner}")
  frames.map(frame => {
    seek(tab, frame)
    values(tab, fields)
  })
}

const box_fields = ["X", "Y", "Width", "Height"]

test "a recording is cut in the middle of a scroll, and then held on its last frame" {
  set_time_limit(120s)
  tab = open_tab("/")
  set_length(tab, "60")
  expect asks_about(tab, "Notice, Card mask 2") and tab.is_focused("Cancel")
  tab.click("Cancel")
  expect tab.value("Length") == "300" and tab.is_visible("300 frames, or 10 seconds")
  expect contents(tab) == ("300", 3, 5) and tab.is_disabled("Undo")

  set_length(tab, "60")
  tab.click("Change length")
  expect contents(tab) == ("60", 2, 4)
  expect listed_leaks(tab) == ["Address frames 20–59 40 frames", "Email frames 42–59 18 frames"]
  expect numbers(tab, "Help desk", ["Scroll"], [50, 59]) == ["18", "55"]
  expect numbers(tab, "Email mask", box_fields, [50, 59]) == ["155 317 202 30", "155 288 202 31"]

  set_length(tab, "100")
  expect tab.is_visible("100 frames, or 3.33 seconds")
  expect listed_leaks(tab) == ["Address frames 20–99 80 frames", "Email frames 42–99 58 frames"]
  expect numbers(tab, "Help desk", ["Scroll"], [99]) == ["55"]
  expect numbers(tab, "Email mask", box_fields, [99]) == ["155 288 202 31"]

  for _ in 0..2 { tab.click("Undo") }
  expect contents(tab) == ("300", 3, 5) and listed_leaks(tab).size == 5
}

test "the longest recording is a minute, and only what was on at the end runs on" {
  set_time_limit(120s)
  tab = open_tab("/")
  set_length(tab, "5000")
  expect tab.value("Length") == "1800" and tab.is_visible("1,800 frames, or 60 seconds")
  ends = ["Card mask 2", "Phone mask", "Notice"].map(owner => {
    tab.click(role(:tab, if owner == "Notice" { "Recording" } else { "Masks" }))
    tab.click("Select {owner}")
    tab.value("Last frame")
  })

  expect ends == ["1799", "150", "239"]
  expect listed_leaks(tab) == [
    "Address frames 20–1799 1,780 frames",
    "Email frames 42–60 19 frames",
    "Email frames 66–83 18 frames",
    "Phone frames 134–1799 1,666 frames",
    "Card frame 240 1 frame",
  ]
  expect tab.bounding_box("Leak of Card, frame 240").width >= 4.0

  for step in ["Export", "Download", "Fix all first", "Close"] { tab.click(step) }
  frames = json.parse(tab.downloads()[0].text()).at("frames")
  expect (frames.at("first").raw().json(), frames.at("last").raw().json()) == ("0", "1799")
  tab.reload()
  expect verdict(tab) == "Every private field is safe: 5 of 5 fields safe on all 1800 frames"
}

test "a cut before every keyframe leaves things where they stood" {
  set_time_limit(120s)
  tab = open_tab("/")
  set_length(tab, "30")
  expect asks_about(tab, "Notice, Card mask, Card mask 2")
  tab.click("Change length")
  for is_reloaded in [false, true] {
    if is_reloaded { tab.reload() }
    all = List.filled_by(30, frame => Int(frame))
    expect numbers(tab, "Help desk", ["X", "Y", "Scroll"], all).all(pose => pose == "48 56 0")
    expect numbers(tab, "Email mask", box_fields, all).all(box => box == "155 349 202 30")
    expect listed_leaks(tab) == ["Address frames 20–29 10 frames"] and not says_unreadable(tab)
  }
}

test "the shortest recording is one frame" {
  tab = open_tab("/")
  set_length(tab, "-4")
  tab.click("Change length")
  expect tab.is_visible("1 frame, or 0.03 seconds") and tab.is_visible("Frame 0")
  expect verdict(tab) == "Every private field is safe: 3 of 3 fields safe on the only frame"
}

test "a mask that another tab moves past the end during the question is asked about too" {
  (tab, other) = (open_tab("/"), open_tab("/"))
  set_length(tab, "230")
  expect asks_about(tab, "Card mask 2")
  other.click("Select Name mask")
  enter(other, "First frame", "250")
  tab.click("Change length")
  expect asks_about(tab, "Name mask, Card mask 2")
  tab.press("escape")
  expect contents(tab) == ("300", 3, 5)
}

test "a press that enters a length, and so brings up the question, leaves no drag behind" {
  tab = open_tab("/")
  open_card(tab, "Recording", "Help desk")
  tab.type("Length", "60")
  tab.point_at(css("#screen"), 200.0, 70.0)
  tab.pointer_down()
  if each(false, true) { tab.point_at(css("dialog"), 20.0, 20.0) }
  tab.pointer_up()
  expect asks_about(tab, "Notice, Card mask 2")
  tab.click("Cancel")
  tab.point_at(css("#screen"), 300.0, 200.0)
  expect drawn_box(tab, ".outline") == "48 56 470 400" and tab.is_disabled("Undo")
  page.drag(tab, (200, 70), (210, 70))
  expect drawn_box(tab, ".outline") == "58 56 470 400"
}
