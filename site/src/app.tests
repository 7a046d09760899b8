import test_tabs { css, open_tab, wait }
import ./page { drawn_box, verdict }

with test_tabs

test "README.md's example runs as it's shown" {
  tab = open_tab("/")
  expect tab.texts(css(".chooser")) == ["Refunding an order"] and tab.is_visible("5 leaks")
  tab.click("Card, frame 240")
  tab.click("Accept: Stretch Card mask 2")
  expect verdict(tab).starts_with("4 leaks")
  tab.click("Fix all")
  expect tab.is_visible("Closed 4 leaks.") and tab.is_visible("Every private field is safe")

  for step in ["Export", "CSV", "Download"] { tab.click(step) }
  file = tab.downloads()[0]
  expect file.name == "masks.csv"
  expect file.text().lines()[0] == "mask,first_frame,last_frame,x,y,width,height"
  expect file.text().lines().has(`"Card mask 2",240,299,155,311,193,34`)
}

test "the stage marks just the pixels that show" {
  tab = open_tab("/")
  expect tab.is_visible("Frame 50")

  // The scroll has come 18 pixels, so the email ends at y = 358. Its mask has come 32, to 347.
  expect tab.count(css("#screen .exposed")) == 2
  expect drawn_box(tab, ".exposed[x='160']") == "160 347 192 11"
  expect drawn_box(tab, ".mask[width='202']") == "155 317 202 30"

  tab.click("As posted")
  expect tab.count(css("#screen .exposed")) == 0
  expect tab.count(css("#screen .mask")) == 4
}

test "as posted, a private value isn't on the stage at all unless some of it shows" {
  tab = open_tab("/")
  expect tab.has_text(css("#screen"), "Marisol Okafor")
  tab.click("As posted")
  expect tab.texts(css("#screen .private + .value"))
    == ["m.okafor@example.com", "18 Alder Row, Fairview"]
  expect not tab.has_text(css("#screen"), "Marisol Okafor")
  tab.click("Fix all")
  expect tab.count(css("#screen .private")) == 0
  expect tab.has_text(css("#screen"), "United States")
}

test "playback runs at 30 frames a second, stops at the end and starts over" {
  tab = open_tab("/")
  tab.click("Play")
  wait(1030ms)
  expect tab.texts(css(".clock strong")) == ["Frame 80"]
  wait(8s)
  tab.click("Next frame")
  expect tab.is_visible("Frame 299") and tab.is_visible("9.97 s")
  tab.click("Play")
  tab.click("Previous frame")
  expect tab.is_visible("Frame 0") and tab.is_visible("Play")
}

test "the page fits a phone" {
  tab = open_tab("/")
  tab.resize(390, 800)
  tab.click("Select Email mask")
  expect not tab.overflows_horizontally(css("html"))
}

test "random use doesn't break the page" {
  set_time_limit(120s)
  open_tab("/").run_random_steps(120)
}
