import test_tabs { css, open_tab, role }
import ../page { drawn_box, enter, listed_leaks, seek, values, verdict }

with test_tabs

test "a mask is added, keyframed and deleted" {
  tab = open_tab("/")
  tab.click(role(:tab, "Masks"))
  tab.click("Add mask")
  expect tab.is_disabled("Remove keyframe")
  seek(tab, 60)
  enter(tab, "X", "480")
  enter(tab, "Y", "200")
  seek(tab, 52)
  expect drawn_box(tab, ".mask[width='200']") == "400 240 200 40"

  tab.click("Go to keyframe 50")
  tab.click("Remove keyframe")
  expect drawn_box(tab, ".mask[width='200']") == "480 200 200 40"
  tab.click("Add keyframe")
  expect tab.texts(css(".keyframes button")) == ["50", "60", "Remove keyframe"]
  expect tab.texts(css(".masks .summary")).last() == "Mask 6 frames 0–299"
  tab.click("Delete mask")
  expect tab.texts(css(".masks .summary")).last() == "Phone mask frames 20–150"
}

test "a mask that's a pixel too narrow on one frame, or ends a frame early, is caught" {
  tab = open_tab("/")
  tab.click(role(:img, "Name mask, keyframe 55"))
  enter(tab, "Width", "143")
  expect verdict(tab).starts_with("5 leaks")
  enter(tab, "Width", "142")
  enter(tab, "Last frame", "298")
  expect listed_leaks(tab).filter(leak => leak.starts_with("Name"))
    == ["Name frame 55 1 frame", "Name frame 299 1 frame"]
}

test "entries that make no sense are put right" {
  tab = open_tab("/")
  tab.click("Select Phone mask")
  enter(tab, "First frame", "5000")
  expect (tab.value("First frame"), tab.value("Last frame")) == ("299", "299")
  expect tab.is_visible("The mask is off on this frame.")
  enter(tab, "Last frame", "400")
  expect tab.value("Last frame") == "299"
  enter(tab, "Height", "-3")
  expect tab.value("Height") == "1"
  enter(tab, "X", "")
  enter(tab, role(:field, "Name"), "  ")
  expect (tab.value("X"), tab.value(role(:field, "Name"))) == ("663", "Phone mask")
}

test "a mask's position and size stop at the size of the screen" {
  tab = open_tab("/")
  tab.click("Select Phone mask")
  for (field, entry) in [("X", "5000"), ("Y", "-5000"), ("Width", "5000"), ("Height", "5000")] {
    enter(tab, field, entry)
  }

  expect values(tab, ["X", "Y", "Width", "Height"]) == "960 -540 960 540"
}

test "a number that's left half entered doesn't land on another frame" {
  tab = open_tab("/")
  tab.click(role(:img, "Phone mask, keyframe 20"))
  tab.type("X", "600")
  tab.point_at(css(".ruler .track"), 200.0, 10.0)
  tab.pointer_down()
  tab.pointer_up()
  expect tab.texts(css(".keyframes button")) == ["20", "Add keyframe"]
  expect tab.value("X") == "600"
}

test "a number that's been typed is kept when a finger goes to the timeline" {
  tab = open_tab("/")
  tab.click(role(:img, "Phone mask, keyframe 20"))
  tab.type("Width", "200")
  tab.tap(css(".ruler .track"))
  expect tab.value("Width") == "200"
}

test "deleting a mask from the middle of the list leaves the others, and those added after" {
  tab = open_tab("/")
  tab.click("Select Email mask")
  tab.click("Delete mask")
  tab.click("Add mask")
  tab.click("Select Phone mask")
  tab.click("Delete mask")
  expect tab.texts(css(".masks strong")) == ["Name mask", "Card mask", "Card mask 2", "Mask 6"]
}
