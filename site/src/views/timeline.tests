import test_tabs { BrowserTab, css, open_tab, role }

with test_tabs

// Reads a bar's frames back from where it's drawn.
fn drawn_frames(tab: BrowserTab, selector: Str) -> Text {
  track = tab.bounding_box(css(".ruler .track"))
  bar = tab.bounding_box(css(selector))
  first = (bar.x - track.x) / track.width * 300.0
  last = first + bar.width / track.width * 300.0 - 1.0
  "{first.to_fixed(0)}–{last.to_fixed(0)}"
}

test "bars are drawn over their own frames" {
  tab = open_tab("/")
  expect drawn_frames(tab, "[aria-label='Phone leaks'] .leak") == "134–299"
  expect drawn_frames(tab, "[aria-label='Phone leaks'] .in-view") == "20–299"
  expect drawn_frames(tab, "[aria-label='Lane of Card mask'] .clip") == "40–199"
  expect tab.count(css("[aria-label='Card leaks'] .in-view")) == 2
  expect tab.count(css("[aria-label='Name is safe'] .safe")) == 1
}

test "dragging along the ruler scrubs, until the button is let go" {
  tab = open_tab("/")
  ruler = css(".ruler .track")
  width = tab.bounding_box(ruler).width
  tab.point_at(ruler, width * 100.5 / 300.0, 10.0)
  tab.pointer_down()
  expect tab.is_visible("Frame 100")
  tab.point_at(ruler, -30.0, 10.0)
  tab.pointer_up()
  tab.point_at(ruler, 200.0, 10.0)
  expect tab.is_visible("Frame 0")
}

test "a leak or a keyframe takes the playhead to its frame" {
  tab = open_tab("/")
  tab.point_at("Leak of Card, frame 240", 2.0, 8.0)
  tab.pointer_down()
  tab.pointer_up()
  expect tab.is_visible("Frame 240")
  tab.click(role(:img, "Email mask, keyframe 85"))
  expect tab.is_visible("Frame 85")
}
