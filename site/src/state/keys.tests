import test_tabs { BrowserTab, css, open_tab, role }
import ../page { listed_leaks, pull, pull_lane, verdict }

with test_tabs

test "keys step through the frames and the leaks" {
  tab = open_tab("/")
  for key in ["right", "shift+right", "left", "left"] { tab.press(key) }
  expect tab.is_visible("Frame 59")
  tab.press("n")
  expect tab.texts(css(".open .summary")) == ["Email frames 66–83 18 frames"]
  for _ in 0..3 { tab.press("n") }
  expect tab.texts(css(".open .summary")) == ["Address frames 20–299 280 frames"]
  tab.press("?")
  expect tab.is_visible(role(:dialog))
}

test "keys are left to a field that's being typed in, and to the tabs" {
  tab = open_tab("/")
  tab.press("m")
  tab.press_in(role(:field, "Name"), "delete")
  expect tab.count(css(".masks > li")) == 6
  tab.press_in(role(:tab, "Masks"), "right")
  expect tab.is_visible("Frame 50") and tab.is_visible("Add window")
}

test "Escape calls off a drag, even if the pointer moves on" {
  tab = open_tab("/")
  pull(tab, (200, 275), (300, 275))
  tab.press("escape")
  tab.point_at(css("#screen"), 320.0, 275.0)
  tab.pointer_up()
  expect verdict(tab).starts_with("5 leaks") and tab.is_disabled("Undo")
}

test "a mask that's deleted or undone in the middle of a drag stays gone" {
  tab = open_tab("/")
  tab.press("m")
  pull(tab, (480, 270), (520, 300))
  tab.press(each("delete", "ctrl+z"))
  tab.point_at(css("#screen"), 540.0, 300.0)
  tab.pointer_up()
  expect tab.count(css(".masks > li")) == 5
}

type Held = mask | window | mask_lane | window_lane

// Begins a drag that changes what leaks.
fn hold(tab: BrowserTab, held: Held) {
  if held is :window | :window_lane { tab.click(role(:tab, "Recording")) }
  match held {
    :mask | :window => pull(tab, (200, 275), (300, 275))
    :mask_lane => pull_lane(tab, "Card mask 2", 237.0, -11.0)
    :window_lane => pull_lane(tab, "Live chat", 17.0, 183.0)
  }
}

test "whatever key is pressed in a drag, what's judged after it is what was saved" {
  set_time_limit(120s)
  tab = open_tab("/")
  hold(tab, Held.all[each(0..Held.all.size)])

  // Each shortcut has a turn, and then a key that goes to another panel.
  if Shortcut.all.get(each(0..=Shortcut.all.size)) is some(shortcut) {
    tab.press(shortcut.keys.replace("mod", "ctrl"))
  } else {
    tab.press_in(role(:tab, "Masks"), "right")
  }

  tab.pointer_up()
  if tab.is_visible(role(:dialog)) { tab.click("Close") }
  shown = listed_leaks(tab)
  tab.reload()
  expect listed_leaks(tab) == shown
}
