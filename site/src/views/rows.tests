import test_tabs { BrowserTab, css, open_tab, role }
import ../page { add_window, choose, drawn_box, enter, listed_leaks, open_card, seek, verdict }

with test_tabs

fn enter_all(tab: BrowserTab, entries: [(Str, Str)]) {
  for (field, entry) in entries { enter(tab, field, entry) }
}

fn with_window(app: Str) -> BrowserTab {
  tab = open_tab("/")
  choose(tab, "Your own recording")
  add_window(tab, app)
  tab
}

fn drawn_labels(tab: BrowserTab) -> List<Text> { tab.texts(css("#screen .label")) }

fn leaking_pixels(tab: BrowserTab) -> List<Text> {
  tab.click(role(:tab, "Leaks"))
  if tab.count(css("figcaption")) == 0 { tab.click("Email, frames 0–299") }
  captions = tab.texts(css("figcaption"))
  tab.click(role(:tab, "Recording"))
  captions
}

test "a form of one's own is built, and its leaks follow each edit" {
  set_time_limit(120s)
  tab = with_window("Blank window")
  enter_all(tab, [
    ("Title", "Orders"), ("X", "100"), ("Y", "50"), ("Width", "400"), ("Height", "200"),
  ])
  for _ in 0..2 { tab.click("Add row") }
  expect listed_leaks(tab) == ["Field 1 frames 0–299 300 frames", "Field 2 frames 0–299 300 frames"]
  tab.click("Field 1: Stand-in value")
  enter_all(tab, [("Label of row 1", "Order 77"), ("Value of row 1", "")])
  enter_all(tab, [("Label of row 2", "Email"), ("Value of row 2", "ann@example.com")])
  expect tab.texts(css("#screen .heading")) == ["Order 77"]

  tab.click(role(:tab, "Masks"))
  tab.click("Add mask")
  enter_all(tab, [("X", "212"), ("Y", "130"), ("Width", "147"), ("Height", "24")])
  expect listed_leaks(tab).is_empty() and verdict(tab).starts_with("Every private field is safe")
  tab.click(role(:tab, "Recording"))
  enter(tab, "Value of row 2", "anna@example.com")
  expect leaking_pixels(tab) == ["216 pixels show on frame 0."]
  enter(tab, "Width", "260")
  expect leaking_pixels(tab) == ["24 pixels show on frame 0."]
  enter(tab, "Width", "259")
  expect verdict(tab).starts_with("Every private field is safe")
  tab.click("Delete row 1")
  expect leaking_pixels(tab) == ["3,528 pixels show on frame 0."]
  expect drawn_box(tab, ".mask") == "212 130 147 24"

  tab.reload()
  for step in ["Export", "Download", "CSV", "Download", "FFmpeg", "Download"] { tab.click(step) }
  expect tab.downloads().map(file => file.text().contains("example.com")) == [false, false, false]
  expect tab.downloads()[0].text().contains(`"field": "Email"`)
}

test "refusals add no step to Undo, and names follow a new title and label" {
  tab = with_window("Live chat")
  add_window(tab, "Live chat")
  enter_all(tab, [("X", "580"), ("Title", "Live chat"), ("Value of row 2", "")])
  expect tab.is_visible("Another window has that title.")
  expect tab.is_visible(
    "A private field needs a value. To make it a heading, untick Private first."
  )
  expect (tab.value("Title"), tab.value("Value of row 2")) == ("Live chat 2", "+1 202 555 0147")
  tab.click("Undo")
  expect tab.value("X") == "208"
  tab.click("Redo")

  enter_all(tab, [("Title", "Billing"), ("Label of row 4", "Street")])
  expect listed_leaks(tab) == ["Phone (Live chat)", "Address", "Phone (Billing)", "Street"].map(
    name => "{name} frames 0–299 300 frames"
  )
}

test "a heading can't be ticked until it has a value" {
  tab = with_window("Notice")
  tab.click(role(:checkbox, "Saving your changes…"))
  expect tab.is_visible("A row with no value is a heading, and can't be private.")
  expect not tab.is_checked(role(:checkbox, "Saving your changes…"))
  enter(tab, "Value of row 1", "1")
  expect listed_leaks(tab).is_empty()
  tab.click("Saving your changes…: 1")
  expect listed_leaks(tab) == ["Saving your changes… frames 0–299 300 frames"]
}

test "a row is moved by the keys, keeps the focus, and takes its tick along" {
  tab = with_window("Live chat")
  tab.focus("Move Phone")
  for _ in 0..2 {
    for key in ["space", "down", "space"] { tab.press(key) }
  }

  expect drawn_labels(tab) == ["You", "Country", "Address", "Phone", "Customer"]
  expect tab.is_focused("Move Phone") and tab.value("Label of row 4") == "Phone"
  expect listed_leaks(tab) == ["Address frames 0–299 300 frames", "Phone frames 0–299 300 frames"]
  tab.click("Undo")
  expect drawn_labels(tab) == ["You", "Country", "Phone", "Address", "Customer"]
}

test "on a phone, rows fit, and are moved and deleted by tapping" {
  tab = with_window("Live chat")
  tab.resize(320, 800)
  enter(tab, "Title", "W".repeat(40))
  tab.click("Bring to front")
  expect not tab.overflows_horizontally(css("html, .detail"))
  for target in ["Move Country", "Move You", "Delete row 2"] { tab.tap(target) }
  expect drawn_labels(tab) == ["Country", "Phone", "Address", "Customer"]
}

test "deleting rows leaves a window scrolled where it was, and the masks too" {
  tab = open_tab("/")
  open_card(tab, "Recording", "Help desk")
  seek(tab, 100)
  for _ in 0..14 { tab.click("Delete row 1") }
  enter(tab, "X", "50")
  expect tab.value("Scroll") == "144"
  expect drawn_box(tab, ".mask[width='202']") == "155 205 202 30"
  expect listed_leaks(tab)
    == ["Address frames 20–299 280 frames", "Phone frames 134–299 166 frames"]
}
