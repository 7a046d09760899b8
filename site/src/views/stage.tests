import test_tabs { BrowserTab, css, open_tab, role }
import ../page { choose, drag, drawn_box, keyframes, listed_leaks, pull, seek, values, verdict }

with test_tabs

fn selected_mask(tab: BrowserTab) -> Text {
  "{tab.value(role(:field, "Name"))} at {values(tab, ["X", "Y"])}"
}

test "a mask is drawn backward over a field, and then dragged after it" {
  tab = open_tab("/")
  seek(tab, 130)
  drag(tab, (890, 222), (660, 186))
  expect drawn_box(tab, ".outline") == "660 186 230 36"
  seek(tab, 170)
  drag(tab, (700, 200), (614, 430))
  expect drawn_box(tab, ".outline") == "574 416 230 36"
  expect tab.texts(css(".keyframes button")) == ["130", "170", "Remove keyframe"]

  // The window eases and the mask doesn't, so the field slips out on each side of half way.
  expect listed_leaks(tab).count(leak => leak.starts_with("Address")) == 2
}

test "a corner resizes a mask, but can't turn it inside out" {
  tab = open_tab("/")
  tab.click("Select Phone mask")
  drag(tab, (820, 149), (830, 155))
  expect drawn_box(tab, ".outline") == "663 115 167 40"
  drag(tab, (663, 115), (900, 300))
  expect drawn_box(tab, ".outline") == "829 154 1 1"
}

test "a shaky click selects a mask, and changes nothing" {
  tab = open_tab("/")
  drag(tab, (700, 130), (702, 131))
  expect drawn_box(tab, ".outline") == "663 115 157 34"
  drag(tab, (700, 500), (701, 502))
  expect tab.count(css(".outline")) == 0
  expect tab.is_disabled("Undo")
}

test "a press becomes a drag past three pixels, and stays one if it comes back" {
  tab = open_tab("/")
  drag(tab, (700, 130), (703, 133))
  expect selected_mask(tab) == "Phone mask at 663 115" and tab.is_disabled("Undo")
  drag(tab, (700, 130), (700, 134))
  expect selected_mask(tab) == "Phone mask at 663 119" and keyframes(tab) == ["20", "50"]

  tab.click("Undo")
  pull(tab, (700, 130), (704, 130))
  tab.point_at(css("#screen"), 701.0, 130.0)
  tab.pointer_up()
  expect selected_mask(tab) == "Phone mask at 664 115"
}

test "a press takes the selected mask, even under another, and otherwise the top one" {
  tab = open_tab("/")
  choose(tab, "Your own recording")
  for _ in 0..2 { tab.press("m") }
  expect selected_mask(tab) == "Mask 2 at 380 250"
  tab.click("Select Mask 1")
  expect selected_mask(tab) == "Mask 1 at 380 250"
  drag(tab, (480, 270), (490, 270))
  expect selected_mask(tab) == "Mask 1 at 390 250"

  drag(tab, (50, 50), (50, 50))
  drag(tab, (480, 270), (500, 270))
  expect selected_mask(tab) == "Mask 2 at 400 250"
}

test "the verdict follows a drag, which is one step of Undo" {
  tab = open_tab("/")
  pull(tab, (200, 275), (300, 275))
  expect verdict(tab) == "6 leaks: 0 of 5 fields safe on all 300 frames"
  tab.point_at(css("#screen"), 320.0, 275.0)
  tab.pointer_up()
  tab.click("Undo")
  expect verdict(tab).starts_with("5 leaks") and tab.is_disabled("Undo")
}
