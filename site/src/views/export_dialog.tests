import test_tabs { open_tab }

with test_tabs

test "an export warns of leaks, and has the masks as they are now" {
  tab = open_tab("/")
  tab.click("Export")
  expect tab.is_visible("These masks still leave 5 leaks.")
  tab.click("Download")
  tab.click("Fix all first")
  expect not tab.is_visible("Fix all first")
  tab.click("CSV")
  tab.click("Download")

  files = tab.downloads()
  expect files.map(file => file.name) == ["masks.json", "masks.csv"]
  expect files[0].text().contains(`"field": "Address"`)
  expect files[1].text().lines().has(`"Card mask 2",240,299,155,311,193,34`)
}
