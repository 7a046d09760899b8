import test_tabs { css, open_tab }
import ../page { choose }

with test_tabs

test "opening a recording in another tab doesn't change what this one exports" {
  (one, other) = (open_tab("/"), open_tab("/"))
  one.click("Fix all")
  one.click("Export")
  choose(other, "Banning a spammer")
  one.click("Download")
  expect one.downloads()[0].text().contains(`"recording": "Refunding an order"`)
  expect one.is_enabled(css("[aria-label=Undo]"))
}
