// Helpers for the page tests.
import test_tabs { BrowserTab, css }

// The x, y, width and height of a <rect> on the stage.
pub fn drawn_box(tab: BrowserTab, selector: Str) -> Text {
  target = css("#screen {selector}")
  ["x", "y", "width", "height"].map(name => tab.attribute(target, name) else "?").join(" ")
}

pub fn listed_leaks(tab: BrowserTab) -> List<Text> { tab.texts(css(".leaks .summary")) }

pub fn verdict(tab: BrowserTab) -> Text { tab.texts(css(".verdict h2, .verdict p")).join(": ") }

pub fn seek(tab: BrowserTab, frame: Int) { tab.type("Playhead", "{frame}") }

pub fn enter(tab: BrowserTab, field: Str, text: Str) {
  tab.type(field, text)
  tab.press("enter")
}
