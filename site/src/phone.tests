// Getting round the page on a phone, where a swipe on the picture draws and doesn't scroll.
import test_tabs { BrowserTab, css, open_blank_tab }
import ./page { mask_count, saved_work }

with test_tabs

fn open_phone(width: Int, height: Int) -> BrowserTab {
  tab = open_blank_tab()
  tab.add_touch_screen()
  tab.resize(width, height)
  tab.visit("/")
  tab
}

fn scrolled(tab: BrowserTab) -> F64 { -tab.bounding_box(css(".app")).y }

// The point is on the phone's screen, and the finger moves down from it.
fn swipe(tab: BrowserTab, x: F64, y: F64, down: F64) {
  from = y + scrolled(tab)
  tab.finger_down(css(".app"), x, from)
  tab.finger_move(css(".app"), x, from + down)
  tab.finger_up()
}

fn is_in_sight(tab: BrowserTab, target: Str, height: Int) -> Bool {
  0.0 <= tab.bounding_box(target).y < F64(height)
}

test "on a phone on its side, swipes reach the leaks and Undo, and the picture still draws" {
  set_time_limit(120s)
  (width, height) = each((844, 390), (667, 375))
  tab = open_phone(width, height)

  // These leave the header out of sight, and the picture in the way.
  tab.scroll_by(css("header"), 0.0, each(49.0, 69.0, 112.0))
  for (target, down) in [(css(".leaks"), -150.0), ("Undo", 150.0)] {
    for _ in 0..10 {
      if not is_in_sight(tab, target, height) { swipe(tab, 22.0, 190.0, down) }
    }

    expect is_in_sight(tab, target, height)
  }

  expect mask_count(tab) == 5 and tab.is_disabled("Undo")
  tab.finger_down(css("#screen"), 600.0, 350.0)
  tab.finger_move(css("#screen"), 700.0, 420.0)
  tab.finger_up()
  expect mask_count(tab) == 6
}

// The middle of a part of the screen, at least 44 pixels each way, that's clear of the picture and
// of the timeline, which scrolls its own lanes first.
fn clear_strip(tab: BrowserTab, width: F64, height: F64) -> (F64, F64)? {
  (picture, timeline) = (tab.bounding_box(css("#screen")), tab.bounding_box(css(".timeline")))
  for (across, from, to) in [
    (width, timeline.y + timeline.height, height),
    (timeline.width, picture.y + picture.height, timeline.y),
    (width, 0.0, picture.y),
    (picture.x, picture.y, timeline.y),
  ] {
    (top, bottom) = (max(from, 0.0), min(to, height))
    if across >= 44.0 and bottom - top >= 44.0 { return (across / 2.0, (top + bottom) / 2.0) }
  }

  none
}

test "on any phone, wherever the page is, a strip of 44 pixels scrolls it and edits nothing" {
  set_time_limit(120s)
  (width, height) = each((568, 320), (667, 420), (740, 280), (844, 390), (932, 430), (320, 480))
  tab = open_phone(width, height)

  // These are more than the timeline has room for.
  for _ in 0..4 { tab.press("m") }
  saved = saved_work(tab)
  end = min(
    tab.bounding_box(css("main")).height,
    tab.bounding_box(css(".app")).height - F64(height),
  )
  while scrolled(tab) < end - 1.0 {
    (x, y) = clear_strip(tab, F64(width), F64(height)) else panic("there's nowhere to swipe")
    before = scrolled(tab)
    swipe(tab, x, max(y, 40.0), -40.0)
    expect scrolled(tab) > before
  }

  expect scrolled(tab) > 100.0 and saved_work(tab) == saved
}
