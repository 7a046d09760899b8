import test_tabs { css, open_tab }
import ../page { listed_leaks, verdict }

with test_tabs

test "each leak is listed with its exact frames, in the order that they begin" {
  tab = open_tab("/")
  expect verdict(tab) == "5 leaks: 1 of 5 fields safe on all 300 frames"
  expect listed_leaks(tab) == [
    "Address frames 20–299 280 frames",
    "Email frames 42–60 19 frames",
    "Email frames 66–83 18 frames",
    "Phone frames 134–299 166 frames",
    "Card frame 240 1 frame",
  ]
}

test "opening a leak goes to its worst frame, and counts the pixels" {
  tab = open_tab("/")
  expect tab.texts(css("figcaption")) == ["2,112 pixels show on frame 50."]
  tab.click("Card, frame 240")
  expect tab.is_visible("Frame 240")
  expect tab.texts(css("figcaption")) == ["4,392 pixels show on frame 240."]
  tab.click("Card, frame 240")
  expect tab.count(css("figcaption")) == 0
  tab.click("Email, frames 42–60")
  expect tab.is_visible("Frame 49")
}

test "nothing is called safe, and the export warns, until the very last leak is closed" {
  tab = open_tab("/")
  for (leak, remaining) in [
    ("Address, frames 20–299", "4 leaks: 2 of 5"),
    ("Email, frames 42–60", "3 leaks: 2 of 5"),
    ("Email, frames 66–83", "2 leaks: 3 of 5"),
    ("Phone, frames 134–299", "1 leak: 4 of 5"),
  ] {
    tab.click(leak)
    tab.click(css(".proposals .primary"))
    expect verdict(tab) == "{remaining} fields safe on all 300 frames"
    expect tab.count(css(".verdict.leaking")) == 1 and tab.count(css(".verdict.safe")) == 0
  }

  expect listed_leaks(tab) == ["Card frame 240 1 frame"]
  tab.click("Export")
  expect tab.is_visible("These masks still leave 1 leak.")
  tab.click("Fix all first")
  tab.click("Close")
  expect tab.count(css(".verdict.leaking")) == 0 and tab.count(css(".verdict.safe")) == 1
}
