import test_tabs { BoundingBox, BrowserTab, css, open_tab, role }
import ../page { add_window, choose, enter }

with test_tabs

// Reads a bar's frames back from where it's drawn.
fn drawn_frames(tab: BrowserTab, selector: Str) -> Text {
  track = tab.bounding_box(css(".ruler .track"))
  bar = tab.bounding_box(css(selector))
  first = (bar.x - track.x) / track.width * 300.0
  last = first + bar.width / track.width * 300.0 - 1.0
  "{first.to_fixed(0)}–{last.to_fixed(0)}"
}

test "bars are drawn over their own frames" {
  tab = open_tab("/")
  expect drawn_frames(tab, "[aria-label='Phone leaks'] .leak") == "134–299"
  expect drawn_frames(tab, "[aria-label='Phone leaks'] .in-view") == "20–299"
  expect drawn_frames(tab, "[aria-label='Lane of Card mask'] .clip") == "40–199"
  expect tab.count(css("[aria-label='Card leaks'] .in-view")) == 2
  expect tab.count(css("[aria-label='Name is safe'] .safe")) == 1
}

test "the ruler has at most ten numbers, which are whole seconds apart" {
  tab = open_tab("/")
  tab.resize(1400, 800)
  tab.click(role(:tab, "Recording"))
  for (length, ticks) in [
    ("300", "0 30 60 90 120 150 180 210 240 270"),
    ("301", "0 60 120 180 240 300"),
    ("1800", "0 180 360 540 720 900 1080 1260 1440 1620"),
  ] {
    enter(tab, "Length", length)
    expect tab.texts(css(".ruler .tick")).join(" ") == ticks
  }
}

test "dragging along the ruler scrubs, until the button is let go" {
  tab = open_tab("/")
  ruler = css(".ruler .track")
  width = tab.bounding_box(ruler).width
  tab.point_at(ruler, width * 100.5 / 300.0, 10.0)
  tab.pointer_down()
  expect tab.is_visible("Frame 100")
  tab.point_at(ruler, -30.0, 10.0)
  tab.pointer_up()
  tab.point_at(ruler, 200.0, 10.0)
  expect tab.is_visible("Frame 0")
}

test "a leak or a keyframe takes the playhead to its frame" {
  tab = open_tab("/")
  tab.point_at("Leak of Card, frame 240", 2.0, 8.0)
  tab.pointer_down()
  tab.pointer_up()
  expect tab.is_visible("Frame 240")
  tab.click(role(:img, "Email mask, keyframe 85"))
  expect tab.is_visible("Frame 85")
}

fn encloses(outer: BoundingBox, inner: BoundingBox) -> Bool {
  outer.x <= inner.x
    and outer.y <= inner.y
    and inner.x + inner.width <= outer.x + outer.width
    and inner.y + inner.height <= outer.y + outer.height
}

test "no name is cut off in the timeline or the lists, even on a phone" {
  set_time_limit(120s)
  tab = open_tab("/")
  choose(tab, "Your own recording")
  for _ in 0..2 { add_window(tab, "Members") }
  for row in ["Posts: 12, none flagged", "Posts: 3, none flagged"] { tab.click(row) }
  tab.click(role(:tab, "Leaks"))
  tab.click("Posts (Members 2, row 6), frames 0–299")
  tab.click("Accept: Follow it with a new mask")

  for width in [1280, 390, 320] {
    tab.resize(width, 800)
    for panel in ["Leaks", "Masks"] {
      tab.click(role(:tab, panel))
      expect not tab.overflows_horizontally(css("html, .lane .name, .name > *, .summary"))
    }

    lanes = tab.bounding_boxes(css(".group .lane"))
    names = tab.bounding_boxes(css(".group .name > :is(span, button)"))
    expect names.size == lanes.size
    for i, name in names { expect encloses(lanes[i], name) }
  }
}
