// Bringing a window to the front, by a mark on a frame.
import json
import test_tabs { BrowserTab, css, open_tab, role }
import ../page { choose, drag, drawn_box, listed_leaks, seek, verdict }

with test_tabs

fn bring_to_front(tab: BrowserTab, title: Str, frame: Int) {
  tab.click(role(:tab, "Recording"))
  tab.click("Select {title}")
  seek(tab, frame)
  tab.click("Bring to front")
}

fn drawn_titles(tab: BrowserTab) -> List<Text> { tab.texts(css("#screen .title")) }

test "a field leaks while its window has the latest mark, even over one that opens later" {
  tab = open_tab("/")
  tab.click("Fix all")
  bring_to_front(tab, "Help desk", 220)
  expect listed_leaks(tab) == ["Card frames 220–239 20 frames"]
  bring_to_front(tab, "Notice", 221)
  expect listed_leaks(tab) == ["Card frame 220 1 frame"]

  tab.click("Remove mark 221")
  tab.click("Help desk, mark 220")
  expect tab.is_visible("Frame 220")
  tab.click("Remove mark 220")
  expect verdict(tab).starts_with("Every private field is safe")
  expect tab.count(css(".lane .mark")) == 0

  bring_to_front(tab, "Help desk", 190)
  expect listed_leaks(tab) == ["Card frames 200–239 40 frames"]
}

test "the list settles two marks on one frame" {
  tab = open_tab("/")
  choose(tab, "Rotating an API key")
  as_it_came = listed_leaks(tab)
  bring_to_front(tab, "Terminal", 110)
  expect listed_leaks(tab) == [
    "Old key frames 0–39 40 frames",
    "Owner frames 0–109 110 frames",
    "Webhook frames 0–139 140 frames",
    "New key frames 40–98 59 frames",
    "New key frames 110–239 130 frames",
    "Owner frames 147–239 93 frames",
    "Webhook frames 147–239 93 frames",
  ]

  bring_to_front(tab, "Bot settings", 110)
  expect listed_leaks(tab) == as_it_came
  expect as_it_came == [
    "Old key frames 0–39 40 frames",
    "Owner frames 0–239 240 frames",
    "Webhook frames 0–239 240 frames",
    "New key frames 40–98 59 frames",
    "New key frames 142–239 98 frames",
  ]
}

test "the picture, and a click on it, go by the order on their frame" {
  tab = open_tab("/")
  bring_to_front(tab, "Help desk", 220)
  for shown_as in ["As posted", "X-ray"] {
    tab.click(shown_as)
    seek(tab, 219)
    expect drawn_titles(tab) == ["Help desk", "Live chat", "Notice"]
    seek(tab, 220)
    expect drawn_titles(tab) == ["Live chat", "Notice", "Help desk"]
  }

  for (frame, outline) in [(219, "96 272 350 124"), (220, "48 56 470 400")] {
    seek(tab, frame)
    drag(tab, (200, 300), (200, 300))
    expect drawn_box(tab, ".outline") == outline
  }
}

test "a mark is saved, is one step of Undo, and counts in the export and the fixes" {
  tab = open_tab("/")
  tab.click("Fix all")
  tab.reload()
  for _ in 0..2 { bring_to_front(tab, "Help desk", 220) }
  tab.click("Undo")
  expect listed_leaks(tab).is_empty() and tab.is_disabled("Undo")
  tab.click("Redo")
  tab.reload()

  for step in ["Export", "Download", "Fix all first", "Close"] { tab.click(step) }
  leak = json.parse(tab.downloads()[0].text()).at("leaks").item(0)
  expect leak.raw().json().replace(" ", "").replace("\n", "")
    == `{"field":"Card","frames":{"first":220,"last":239}}`
  tab.click(role(:tab, "Recording"))
  expect listed_leaks(tab).is_empty() and tab.is_visible("Help desk, mark 220")
}
