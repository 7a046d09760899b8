// What the page makes of saved work that has been damaged.
import test_tabs { BrowserTab, open_tab }
import ../page { choose, listed_leaks, mask_count, says_unreadable }

with test_tabs

fn saved_text(tab: BrowserTab) -> Text { tab.stored(:unsent, "work") else panic("it was saved") }

// Changes the last place where the saved work has some text, and reloads.
fn damage(tab: BrowserTab, sound: Str, damaged: Str) {
  parts = saved_text(tab).split_text(sound).list()
  expect parts.size > 1
  last = parts.size - 1
  tab.store(:unsent, "work", parts[..last].join(sound) + damaged + parts[last])
  tab.reload()
}

// The masks and the leaks of a recording, and whether it has the warning.
fn look_at(tab: BrowserTab, title: Str) -> (Int, Int, Bool) {
  choose(tab, title)
  (mask_count(tab), listed_leaks(tab).size, says_unreadable(tab))
}

test "a mask that outlasts one recording doesn't cost the work on another" {
  tab = open_tab("/")
  tab.click("Fix all")
  choose(tab, "Banning a spammer")
  tab.click("Fix all")
  damage(tab, `"last":200`, `"last":999`)
  expect look_at(tab, "Refunding an order") == (7, 0, false)

  tab.press("m")
  tab.reload()
  expect look_at(tab, "Refunding an order") == (8, 0, false)
  choose(tab, "Banning a spammer")
  expect says_unreadable(tab) and mask_count(tab) == 0
}
