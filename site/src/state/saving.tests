import test_tabs { open_tab }
import ../page { choose, listed_leaks, says_unreadable, store_work, verdict }
import ./fixtures { first_release_work }

with test_tabs

test "each recording keeps its own work, through a reload too" {
  tab = open_tab("/")
  tab.click("Fix all")
  choose(tab, "Banning a spammer")
  expect tab.is_disabled("Undo")
  tab.reload()
  expect verdict(tab).ends_with("0 of 4 fields safe on all 240 frames")
  expect listed_leaks(tab).has("Last IP frame 200 1 frame")
  choose(tab, "Refunding an order")
  expect verdict(tab).starts_with("Every private field is safe")
}

test "the work goes on when the browser can't save it" {
  tab = open_tab("/")
  if each(false, true) { tab.click("Accept: Stretch Email mask") }
  tab.set_storage_full(true)
  tab.click("Fix all")
  expect listed_leaks(tab).is_empty()

  // The next change builds on the one that wasn't saved, and saves both once there's room.
  tab.click("Undo")
  tab.click("Redo")
  tab.set_storage_full(false)
  tab.press("m")
  tab.reload()
  expect listed_leaks(tab).is_empty()
}

test "work that the first release saved is still there" {
  tab = open_tab("/")
  store_work(tab, first_release_work, area: :local)

  // An edit to another recording saves everything in its new place.
  if each(false, true) {
    tab.click("Fix all")
    store_work(tab, none, area: :local)
    tab.reload()
  }

  choose(tab, "Your own recording")
  expect verdict(tab) == "Every private field is safe: 2 of 2 fields safe on all 300 frames"
  expect not says_unreadable(tab)
}
