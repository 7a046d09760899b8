import test_tabs { open_tab }
import ../page { choose, mask_count }

with test_tabs

test "Undo goes back 200 steps, and no further" {
  set_time_limit(120s)
  tab = open_tab("/")
  choose(tab, "Your own recording")
  for _ in 0..201 { tab.press("m") }
  for _ in 0..200 { tab.press("ctrl+z") }
  expect mask_count(tab) == 1 and tab.is_disabled("Undo")
  tab.reload()
  expect mask_count(tab) == 1
}
