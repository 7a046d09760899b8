import json
import test_tabs { TabStorageArea, open_tab }
import ../page { choose, listed_leaks, mask_count, says_unreadable, verdict }

with test_tabs

test "each recording keeps its own work, through a reload too" {
  tab = open_tab("/")
  tab.click("Fix all")
  choose(tab, "Banning a spammer")
  expect tab.is_disabled("Undo")
  tab.reload()
  expect verdict(tab).ends_with("0 of 4 fields safe on all 240 frames")
  expect listed_leaks(tab).has("Last IP frame 200 1 frame")
  choose(tab, "Refunding an order")
  expect verdict(tab).starts_with("Every private field is safe")
}

test "starting over asks first, and is one step of Undo" {
  tab = open_tab("/")
  tab.click("Fix all")
  choose(tab, "Start this recording over")
  expect tab.is_visible("Start “Refunding an order” over?")
  expect tab.is_visible("All your edits to this recording will go.")
  expect tab.is_focused("Cancel")
  tab.press("escape")
  expect (mask_count(tab), listed_leaks(tab).size) == (7, 0)
  tab.reload()
  expect (mask_count(tab), listed_leaks(tab).size) == (7, 0)

  choose(tab, "Start this recording over")
  tab.click("Start over")
  expect (mask_count(tab), listed_leaks(tab).size) == (5, 5)
  tab.click("Undo")
  expect (mask_count(tab), listed_leaks(tab).size) == (7, 0) and tab.is_disabled("Undo")
}

test "declining to start over changes nothing, not even Undo or Redo" {
  tab = open_tab("/")
  choose(tab, "Banning a spammer")
  for key in ["m", "m", "ctrl+z"] { tab.press(key) }
  saved = tab.stored(:unsent, "work")
  choose(tab, "Start this recording over")
  expect tab.is_visible("Start “Banning a spammer” over?")

  // The page's shortcuts don't reach behind the question.
  for key in ["m", "delete", "ctrl+z"] { tab.press(key) }
  if each(false, true) { tab.click("Cancel") } else { tab.press("escape") }
  expect not tab.is_visible("Start over") and tab.stored(:unsent, "work") == saved
  tab.click("Redo")
  expect mask_count(tab) == 2 and tab.is_disabled("Redo")
  for _ in 0..2 { tab.click("Undo") }
  expect mask_count(tab) == 0 and tab.is_disabled("Undo")
}

test "two tabs build on each other's work, and neither can undo the other's" {
  (one, other) = (open_tab("/"), open_tab("/"))
  other.click("Card, frame 240")
  one.click("Accept: Stretch Email mask")
  other.click("Accept: Stretch Card mask 2")
  expect listed_leaks(one).size == 3 and listed_leaks(one) == listed_leaks(other)
  expect one.is_disabled("Undo")
}

test "the work goes on when the browser can't save it" {
  tab = open_tab("/")
  if each(false, true) { tab.click("Accept: Stretch Email mask") }
  tab.set_storage_full(true)
  tab.click("Fix all")
  expect listed_leaks(tab).is_empty()

  // The next change builds on the one that wasn't saved, and saves both once there's room.
  tab.click("Undo")
  tab.click("Redo")
  tab.set_storage_full(false)
  tab.press("m")
  tab.reload()
  expect listed_leaks(tab).is_empty()
}

test "damaged work is reported until an edit sets it aside, whichever release saved it" {
  set_time_limit(120s)
  tab = open_tab("/")
  tab.click("Fix all")
  expect not says_unreadable(tab)
  saved = tab.stored(:unsent, "work") else panic("it was saved")
  (sound, damaged) = each(
    (`"frame":85`, `"frame":1`),       // Keyframes are out of order.
    (`"right":303`, `"right":155`),    // A box is empty.
    (`"bottom":309`, `"bottom":200`),  // A box is inside out.
    (`"last":199`, `"last":300`),      // A mask outlasts the recording.
    (`"frame":241`, `"frame":300`),    // So does a keyframe.
  )
  area = each(TabStorageArea.unsent, TabStorageArea.local)
  tab.store(:unsent, "work", none)
  tab.store(area, "work", saved.replace(sound, damaged))
  tab.reload()
  expect listed_leaks(tab).size == 5
  expect says_unreadable(tab)

  tab.press("m")
  expect not says_unreadable(tab)
  entry = json.parse(saved.replace(sound, damaged)).at("edited").item(0).raw().json()
  expect (tab.stored(:unsent, "work") else "").ends_with(`"set_aside":[` + entry + "]}")
  if area == :local {
    expect tab.stored(:local, "work") == saved.replace(sound, damaged)
  }
}

const first_release_work: Str = embed "../samples/first_release_work.json"

test "work that the first release saved is still there" {
  tab = open_tab("/")
  tab.store(:local, "work", first_release_work)

  // An edit to another recording saves everything in its new place.
  if each(false, true) {
    tab.click("Fix all")
    tab.store(:local, "work", none)
    tab.reload()
  }

  choose(tab, "Your own recording")
  expect verdict(tab) == "Every private field is safe: 2 of 2 fields safe on all 300 frames"
  expect not says_unreadable(tab)
}

test "the page says when saved work can't be read" {
  tab = open_tab("/")
  tab.click("Fix all")
  tab.store(:unsent, "work", `{"edited":[["refund"`)
  tab.reload()
  expect says_unreadable(tab)

  // It can't be told apart into recordings, so each has the warning, and any edit sets it all
  // aside.
  choose(tab, "Banning a spammer")
  expect says_unreadable(tab)
  tab.press("m")
  choose(tab, "Refunding an order")
  expect not says_unreadable(tab)
  expect tab.stored(:unsent, "work.unread") == `{"edited":[["refund"`
}
