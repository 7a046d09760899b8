import test_tabs { BrowserTab, css, open_tab, role }
import ../page {
  add_window, choose, drag, drawn_box, enter, listed_leaks, open_card, seek, values, verdict,
}

with test_tabs

test "a recording is built from an empty desktop, which isn't called safe" {
  tab = open_tab("/")
  choose(tab, "Your own recording")
  expect verdict(tab).starts_with("No private fields")
  tab.click("Add window")
  tab.click("Live chat")
  tab.click("Country: United States")
  tab.click("Phone: +1 202 555 0147")
  enter(tab, "First frame", "10")
  expect listed_leaks(tab)
    == ["Country frames 10–299 290 frames", "Address frames 10–299 290 frames"]
  tab.click("Delete window")
  expect verdict(tab).starts_with("No private fields")
}

test "a window that's sent to the back stops hiding a field" {
  tab = open_tab("/")
  expect listed_leaks(tab).filter(leak => leak.starts_with("Card")) == ["Card frame 240 1 frame"]
  tab.click(role(:tab, "Recording"))
  tab.drag("Edit Notice", "Edit Help desk")
  expect tab.texts(css(".windows .summary"))
    == ["Live chat 2 private", "Help desk 3 private", "Notice 0 private"]
  expect listed_leaks(tab).filter(leak => leak.starts_with("Card"))
    == ["Card frames 200–240 41 frames"]
}

test "a window and its scroll bar are dragged on the stage" {
  tab = open_tab("/")
  tab.click(role(:tab, "Recording"))
  seek(tab, 0)
  drag(tab, (200, 70), (180, 100))
  expect drawn_box(tab, ".outline") == "28 86 470 400"

  // The bar is 368 pixels long, for 516 pixels of rows.
  drag(tab, (491, 200), (491, 292))
  expect tab.value("Scroll") == "129"
  drag(tab, (491, 200), (491, 500))
  expect tab.value("Scroll") == "148"
  expect tab.count(css("[aria-label='Lane of Help desk'] .diamond")) == 3
}

test "a window's position and scroll stop at their limits, and it says when it's closed" {
  tab = open_tab("/")
  open_card(tab, "Recording", "Help desk")
  for (field, entry) in [("X", "-5000"), ("Y", "5000"), ("Scroll", "5000")] {
    enter(tab, field, entry)
  }

  expect values(tab, ["X", "Y", "Scroll"]) == "-960 540 148"
  expect not tab.is_visible("The window is closed on this frame.")
  tab.click("Edit Notice")
  expect tab.is_visible("The window is closed on this frame.")
}

test "a window's details fit under the list" {
  tab = open_tab("/")
  open_card(tab, "Recording", "Help desk")
  expect not tab.overflows_horizontally(role(:tabpanel))
  expect not tab.bounding_box("Edit Help desk").overlaps(tab.bounding_box(css(".detail")))
}

test "a blank window is given a title and a size, which stops at its limits" {
  tab = open_tab("/")
  choose(tab, "Your own recording")
  add_window(tab, "Blank window")
  expect verdict(tab).starts_with("No private fields")
  for (field, entry) in [("Title", " Orders "), ("Width", "159"), ("Height", "541")] {
    enter(tab, field, entry)
  }

  expect drawn_box(tab, ".paper") == "184 48 160 540"
  for (field, entry) in [("Width", "961"), ("Height", "67")] { enter(tab, field, entry) }
  tab.click("Undo")
  tab.reload()
  expect drawn_box(tab, ".paper") == "184 48 960 540"
  expect tab.texts(css("#screen .title")) == ["Orders"]
}

test "a title that's empty, too long or taken is refused, with the reason" {
  tab = open_tab("/")
  open_card(tab, "Recording", "Help desk")
  (title, reason) = each(
    (" \u{3000}", "A title has 1 to 40 characters."),
    ("x".repeat(41), "A title has 1 to 40 characters."),
    ("Notice ", "Another window has that title."),
  )
  enter(tab, "Title", title)
  expect tab.is_visible(reason) and tab.value("Title") == "Help desk" and tab.is_disabled("Undo")
  enter(tab, "Title", "界".repeat(40))
  expect tab.is_visible("Edit {"界".repeat(40)}")
}

test "a new window doesn't take a title that another has been given" {
  tab = open_tab("/")
  choose(tab, "Your own recording")
  for _ in 0..2 { add_window(tab, "Notice") }
  enter(tab, "Title", "Notice 3")
  add_window(tab, "Notice")
  expect tab.texts(css(".windows .summary strong")) == ["Notice 4", "Notice 3", "Notice"]
}

test "each new window is set off from the last, and numbered if its title is taken" {
  tab = open_tab("/")
  choose(tab, "Your own recording")
  for added in [
    "Notice 184 48",
    "Notice 2 208 72",
    "Notice 3 232 96",
    "Notice 4 256 120",
    "Notice 5 160 24",
  ] {
    add_window(tab, "Notice")
    expect values(tab, ["Title", "X", "Y"]) == added
  }

  tab.click("Edit Notice 2")
  for (app, added) in [("Notice", "Notice 6 184 48"), ("Terminal", "Terminal 184 48")] {
    tab.click("Delete window")
    add_window(tab, app)
    expect values(tab, ["Title", "X", "Y"]) == added
  }

  expect tab.texts(css(".windows .summary strong"))
    == ["Terminal", "Notice 5", "Notice 4", "Notice 3", "Notice"]
}
