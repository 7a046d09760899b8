import test_tabs { open_tab }
import ../page { choose, listed_leaks, mask_count, saved_work }

with test_tabs

test "starting over asks first, and is one step of Undo" {
  tab = open_tab("/")
  tab.click("Fix all")
  choose(tab, "Start this recording over")
  expect tab.is_visible("Start “Refunding an order” over?")
  expect tab.is_visible("All your edits to this recording will go.")
  expect tab.is_focused("Cancel")
  tab.press("escape")
  expect (mask_count(tab), listed_leaks(tab).size) == (7, 0)
  tab.reload()
  expect (mask_count(tab), listed_leaks(tab).size) == (7, 0)

  choose(tab, "Start this recording over")
  tab.click("Start over")
  expect (mask_count(tab), listed_leaks(tab).size) == (5, 5)
  tab.click("Undo")
  expect (mask_count(tab), listed_leaks(tab).size) == (7, 0) and tab.is_disabled("Undo")
}

test "declining to start over changes nothing, not even Undo or Redo" {
  tab = open_tab("/")
  choose(tab, "Banning a spammer")
  for key in ["m", "m", "ctrl+z"] { tab.press(key) }
  saved = saved_work(tab)
  choose(tab, "Start this recording over")
  expect tab.is_visible("Start “Banning a spammer” over?")

  // The page's shortcuts don't reach behind the question.
  for key in ["m", "delete", "ctrl+z"] { tab.press(key) }
  if each(false, true) { tab.click("Cancel") } else { tab.press("escape") }
  expect not tab.is_visible("Start over") and saved_work(tab) == saved
  tab.click("Redo")
  expect mask_count(tab) == 2 and tab.is_disabled("Redo")
  for _ in 0..2 { tab.click("Undo") }
  expect mask_count(tab) == 0 and tab.is_disabled("Undo")
}
