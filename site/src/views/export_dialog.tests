import test_tabs { open_tab, role }
import ../page { enter }
import ../samples/samples { Sample }

with test_tabs

test "an export warns of leaks, and has the masks as they are now" {
  tab = open_tab("/")
  tab.click("Export")
  expect tab.is_visible("These masks still leave 5 leaks.")
  tab.click("Download")
  tab.click("Fix all first")
  expect not tab.is_visible("Fix all first")
  tab.click("CSV")
  tab.click("Download")

  files = tab.downloads()
  expect files.map(file => file.name) == ["masks-leaking.json", "masks.csv"]
  expect files[0].text().contains(`"field": "Address"`)
  expect files[1].text().lines().has(`"Card mask 2",240,299,155,311,193,34`)
}

test "each download runs from the first mask to the last" {
  tab = open_tab("/")
  tab.click("Export")
  for format in ["JSON", "CSV", "FFmpeg"] {
    tab.click(format)
    tab.click("Download")
  }

  files = tab.downloads().map(file => file.text())
  (report, rows, filter) = (files[0].lines(), files[1].lines(), files[2].lines())
  expect report.count(line => line.contains(`"name":`)) == 5
  expect report.count(line => line.contains(`"field":`)) == 5
  expect rows[1] == `"Name mask",0,40,155,275,148,34`
  expect rows.last() == `"Phone mask",20,150,663,115,157,34`
  expect filter.size == rows.size - 1
  expect filter.last() == "drawbox=x=663:y=115:w=157:h=34:c=black:t=fill:enable='between(n,20,150)'"
}

test "each format says what video it's for, and is named as leaking while one leak is left" {
  tab = open_tab("/")
  tab.click("Fix all")
  tab.click("Select Card mask 2")
  enter(tab, "First frame", "241")
  tab.click("Export")
  expect tab.is_visible("These masks still leave 1 leak.")
  for is_fixed in [false, true] {
    if is_fixed { tab.click("Fix all first") }
    for format in ["JSON", "CSV", "FFmpeg"] {
      tab.click(format)
      expect tab.has_text(role(:dialog), "for a video of 960 by 540 pixels at 30 frames a second.")
      tab.click("Download")
      expect tab.has_text(role(:dialog), tab.downloads().last()?.name else "no file")
    }
  }

  expect tab.downloads().map(file => file.name) == [
    "masks-leaking.json",
    "masks-leaking.csv",
    "masks-leaking.txt",
    "masks.json",
    "masks.csv",
    "masks.txt",
  ]
}

test "a CSV that leaks has a new name, and nothing more in its text" {
  tab = open_tab("/")
  for step in ["Export", "CSV", "Download", "Fix all first", "Download"] { tab.click(step) }
  files = tab.downloads()
  expect files.map(file => file.name) == ["masks-leaking.csv", "masks.csv"]
  expect files[0].text() == Format.csv.write(Sample.refund.project(), unscaled)
}
