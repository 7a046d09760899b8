import test_tabs { css, open_tab }
import ../page { drawn_box, listed_leaks, verdict }

with test_tabs

test "an accepted fix puts the mask where its outline was, and can be undone" {
  tab = open_tab("/")
  before = listed_leaks(tab)
  outline = drawn_box(tab, ".proposed")
  ghosts = tab.count(css(".proposal .diamond"))
  tab.click("Accept: Stretch Email mask")
  expect drawn_box(tab, ".mask[width='202']") == outline
  expect tab.count(css("[aria-label='Lane of Email mask'] .diamond")) == 2 + ghosts
  expect listed_leaks(tab) == before.filter(leak => leak != "Email frames 42–60 19 frames")

  tab.click("Undo")
  expect listed_leaks(tab) == before and tab.is_disabled("Undo")
  tab.click("Redo")
  expect listed_leaks(tab).size == 4 and tab.is_disabled("Redo")
}

test "a leak of one frame is closed by starting its mask sooner" {
  tab = open_tab("/")
  tab.click("Card, frame 240")
  expect tab.texts(css(".proposals small"))
    == ["Covers frames 240–299.", "Covers frame 240. Sets 1 keyframe: 240."]
  expect drawn_box(tab, ".proposed") == "155 311 193 34"
  tab.focus("Accept: Follow it with a new mask")
  expect drawn_box(tab, ".proposed") == "156 312 191 32"
  tab.click("Accept: Stretch Card mask 2")
  expect verdict(tab) == "4 leaks: 2 of 5 fields safe on all 300 frames"
}

test "a mask that would swell, even briefly, is the second choice" {
  tab = open_tab("/")
  tab.click("Phone, frames 134–299")
  expect tab.texts(css(".proposals strong")) == ["Follow it with a new mask", "Stretch Phone mask"]
}

test "Fix all closes every leak, as one step" {
  tab = open_tab("/")
  tab.click("Fix all")
  expect verdict(tab) == "Every private field is safe: 5 of 5 fields safe on all 300 frames"
  expect tab.count(css(".exposed, .leak, .proposed")) == 0
  tab.click("Undo")
  expect listed_leaks(tab).size == 5
}
