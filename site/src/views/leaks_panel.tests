import json
import test_tabs { BrowserTab, css, open_tab, role }
import ../page { add_window, choose, enter, listed_leaks, verdict }

with test_tabs

test "each leak is listed with its exact frames, in the order that they begin" {
  tab = open_tab("/")
  expect verdict(tab) == "5 leaks: 1 of 5 fields safe on all 300 frames"
  expect listed_leaks(tab) == [
    "Address frames 20–299 280 frames",
    "Email frames 42–60 19 frames",
    "Email frames 66–83 18 frames",
    "Phone frames 134–299 166 frames",
    "Card frame 240 1 frame",
  ]
}

test "opening a leak goes to its worst frame, and counts the pixels" {
  tab = open_tab("/")
  expect tab.texts(css("figcaption")) == ["2,112 pixels show on frame 50."]
  tab.click("Card, frame 240")
  expect tab.is_visible("Frame 240")
  expect tab.texts(css("figcaption")) == ["4,392 pixels show on frame 240."]
  tab.click("Card, frame 240")
  expect tab.count(css("figcaption")) == 0
  tab.click("Email, frames 42–60")
  expect tab.is_visible("Frame 49")
}

test "nothing is called safe, and the export warns, until the very last leak is closed" {
  tab = open_tab("/")
  for (leak, remaining) in [
    ("Address, frames 20–299", "4 leaks: 2 of 5"),
    ("Email, frames 42–60", "3 leaks: 2 of 5"),
    ("Email, frames 66–83", "2 leaks: 3 of 5"),
    ("Phone, frames 134–299", "1 leak: 4 of 5"),
  ] {
    tab.click(leak)
    tab.click(css(".proposals .primary"))
    expect verdict(tab) == "{remaining} fields safe on all 300 frames"
    expect tab.count(css(".verdict.leaking")) == 1 and tab.count(css(".verdict.safe")) == 0
  }

  expect listed_leaks(tab) == ["Card frame 240 1 frame"]
  tab.click("Export")
  expect tab.is_visible("These masks still leave 1 leak.")
  tab.click("Fix all first")
  tab.click("Close")
  expect tab.count(css(".verdict.leaking")) == 0 and tab.count(css(".verdict.safe")) == 1
}

// The list, the timeline and the JSON each have these leaks, which last from first frame to last.
fn expect_names(tab: BrowserTab, names: [Str]) {
  tab.click(role(:tab, "Leaks"))
  expect listed_leaks(tab) == names.map(name => "{name} frames 0–299 300 frames")
  expect tab.texts(css(".lane[aria-label$=' leaks'] .name")) == names.map(name => "{name}")
  for name in names { expect tab.is_visible("Leak of {name}, frames 0–299") }

  for step in ["Export", "Download", "Close"] { tab.click(step) }
  report = json.parse(tab.downloads().last()?.text() else "")
  expect report.at("leaks").list(f: leak => leak.at("field").text()) == names.map(name => "{name}")
}

test "fields with one label are told apart by their windows, for as long as both are private" {
  tab = open_tab("/")
  choose(tab, "Your own recording")
  for _ in 0..2 { add_window(tab, "Live chat") }
  enter(tab, "X", "580")
  expect_names(tab, [
    "Phone (Live chat)",
    "Address (Live chat)",
    "Phone (Live chat 2)",
    "Address (Live chat 2)",
  ])

  tab.click(role(:tab, "Recording"))
  tab.click("Phone: +1 202 555 0147")
  expect_names(tab, ["Phone", "Address (Live chat)", "Address (Live chat 2)"])
}

test "in one window they're told apart by their rows, and a patch keeps the name that it's given" {
  tab = open_tab("/")
  choose(tab, "Your own recording")
  add_window(tab, "Members")
  for row in ["Posts: 12, none flagged", "Posts: 3, none flagged"] { tab.click(row) }
  expect_names(tab, ["juniper", "Posts (Members, row 3)", "moss_art", "Posts (Members, row 6)"])
  tab.click("Posts (Members, row 6), frames 0–299")
  tab.click("Accept: Follow it with a new mask")

  tab.click(role(:tab, "Recording"))
  tab.click("Posts: 12, none flagged")
  tab.click(role(:tab, "Masks"))
  expect tab.is_visible(role(:group, "Posts is safe"))
  expect tab.texts(css(".masks .summary strong")) == ["Posts (Members, row 6) patch"]
}

test "an empty list says whether there's nothing to check, or nothing leaks" {
  tab = open_tab("/")
  choose(tab, "Your own recording")
  tab.click(role(:tab, "Leaks"))
  expect tab.is_visible(
    "There's nothing to check until you mark a field as private, under Recording."
  )
  expect tab.texts(css(".timeline .hint"))
    == ["There are no masks yet. Drag on the picture to draw one."]

  choose(tab, "Refunding an order")
  tab.click("Fix all")
  expect tab.is_visible("Closed 5 leaks.")
  expect tab.is_visible("Nothing leaks. Watch it as posted, and then export the masks.")
}
