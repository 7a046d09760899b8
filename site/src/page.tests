// Helpers for the page tests.
import test_tabs { BrowserTab, TabStorageArea, css, role }

// The page saves under this key in :unsent, and its earlier releases did in :local.
pub const work_key = "work"

pub fn saved_work(tab: BrowserTab, area: TabStorageArea = :unsent) -> Text {
  tab.stored(area, work_key) else panic("nothing has been saved")
}

// The tab takes this as another's save, unless it's made to miss it.
pub fn store_work(
  tab: BrowserTab,
  text: Str?,
  area: TabStorageArea = :unsent,
  is_heard: Bool = true,
) {
  tab.store(area, work_key, text, is_heard: is_heard)
}

// The x, y, width and height of a <rect> on the stage.
pub fn drawn_box(tab: BrowserTab, selector: Str) -> Text {
  target = css("#screen {selector}")
  ["x", "y", "width", "height"].map(name => tab.attribute(target, name) else "?").join(" ")
}

// Reads something with the Leaks panel open, and then goes back to the panel that was.
fn under_leaks<T>(tab: BrowserTab, read: fn() -> T) -> T {
  panel = tab.texts(css("aside [role=tab][aria-selected=true]"))[0]
  if panel == "Leaks" { return read() }
  tab.click(role(:tab, "Leaks"))
  found = read()
  tab.click(role(:tab, panel))
  found
}

pub fn listed_leaks(tab: BrowserTab) -> List<Text> {
  under_leaks(tab, () => tab.texts(css(".leaks .summary")))
}

pub fn verdict(tab: BrowserTab) -> Text { tab.texts(css(".verdict h2, .verdict p")).join(": ") }

// While Recording is open, the timeline's lanes are the windows' and not the masks'.
pub fn mask_count(tab: BrowserTab) -> Int {
  lanes = css("[aria-label^='Lane of']")
  if tab.is_visible("Add window") { return under_leaks(tab, () => tab.count(lanes)) }
  tab.count(lanes)
}

// What some fields hold.
pub fn values(tab: BrowserTab, fields: [Str]) -> Text {
  fields.map(field => tab.value(field)).join(" ")
}

// The keyframes of the mask or window that's selected.
pub fn keyframes(tab: BrowserTab) -> List<Text> { tab.texts(css("[aria-label^='Go to keyframe']")) }

pub fn says_unreadable(tab: BrowserTab) -> Bool {
  tab.has_text(css("body"), "Your saved work can't be read")
}

pub fn seek(tab: BrowserTab, frame: Int) { tab.type("Playhead", "{frame}") }

pub fn enter(tab: BrowserTab, field: Str, text: Str) {
  tab.type(field, text)
  tab.press("enter")
}

// Presses on the stage and moves the pointer, without letting go.
pub fn pull(tab: BrowserTab, from: (Int, Int), to: (Int, Int)) {
  tab.point_at(css("#screen"), F64(from.0), F64(from.1))
  tab.pointer_down()
  tab.point_at(css("#screen"), F64(to.0), F64(to.1))
}

pub fn drag(tab: BrowserTab, from: (Int, Int), to: (Int, Int)) {
  pull(tab, from, to)
  tab.pointer_up()
}

pub fn choose(tab: BrowserTab, item: Str) {
  tab.click("Choose a recording")
  tab.click(item)
}

// Opens a mask's or a window's details.
pub fn open_card(tab: BrowserTab, panel: Str, owner: Str) {
  tab.click(role(:tab, panel))
  tab.click("Edit {owner}")
}

pub fn add_window(tab: BrowserTab, app: Str) {
  tab.click("Add window")
  tab.click(role(:menuitem, app))
}

// Presses on a frame of a lane and moves along it by some frames, without letting go.
pub fn pull_lane(tab: BrowserTab, lane: Str, from: F64, by: F64) {
  track = css("[aria-label='Lane of {lane}'] .track")
  frame_width = tab.bounding_box(track).width / 300.0
  tab.point_at(track, from * frame_width, 11.0)
  tab.pointer_down()
  tab.point_at(track, (from + by) * frame_width, 11.0)
}
