import test_tabs { BrowserTab, css, open_tab, role }
import ../page { choose, enter, seek, values }
import ../rules/video { Video }
import ../samples/samples { Sample }

with test_tabs

test "an export warns of leaks, and has the masks as they are now" {
  tab = open_tab("/")
  tab.click("Export")
  expect tab.is_visible("These masks still leave 5 leaks.")
  tab.click("Download")
  tab.click("Fix all first")
  expect not tab.is_visible("Fix all first")
  tab.click("CSV")
  tab.click("Download")

  files = tab.downloads()
  expect files.map(file => file.name) == ["masks-leaking.json", "masks.csv"]
  expect files[0].text().contains(`"field": "Address"`)
  expect files[1].text().lines().has(`"Card mask 2",240,299,155,311,193,34`)
}

test "each download runs from the first mask to the last" {
  tab = open_tab("/")
  tab.click("Export")
  for format in ["JSON", "CSV", "FFmpeg"] {
    tab.click(format)
    tab.click("Download")
  }

  files = tab.downloads().map(file => file.text())
  (report, rows, filter) = (files[0].lines(), files[1].lines(), files[2].lines())
  expect report.count(line => line.contains(`"name":`)) == 5
  expect report.count(line => line.contains(`"field":`)) == 5
  expect rows[1] == `"Name mask",0,40,155,275,148,34`
  expect rows.last() == `"Phone mask",20,150,663,115,157,34`
  expect filter.size == rows.size - 1
  expect filter.last() == "drawbox=x=663:y=115:w=157:h=34:c=black:t=fill:enable='between(n,20,150)'"
}

test "each format says what video it's for, and is named as leaking while one leak is left" {
  tab = open_tab("/")
  tab.click("Fix all")
  tab.click("Select Card mask 2")
  enter(tab, "First frame", "241")
  tab.click("Export")
  expect tab.is_visible("These masks still leave 1 leak.")
  for is_fixed in [false, true] {
    if is_fixed { tab.click("Fix all first") }
    for format in ["JSON", "CSV", "FFmpeg"] {
      tab.click(format)
      expect tab.has_text(role(:dialog), "for a video of 960 by 540 pixels at 30 frames a second.")
      tab.click("Download")
      expect tab.has_text(role(:dialog), tab.downloads().last()?.name else "no file")
    }
  }

  expect tab.downloads().map(file => file.name) == [
    "masks-leaking.json",
    "masks-leaking.csv",
    "masks-leaking.txt",
    "masks.json",
    "masks.csv",
    "masks.txt",
  ]
}

test "a CSV that leaks has a new name, and nothing more in its text" {
  tab = open_tab("/")
  for step in ["Export", "CSV", "Download", "Fix all first", "Download"] { tab.click(step) }
  files = tab.downloads()
  expect files.map(file => file.name) == ["masks-leaking.csv", "masks.csv"]
  expect files[0].text() == Format.csv.write(Sample.refund.project(), unscaled)
}

fn choose_size(tab: BrowserTab, width: Int, height: Int) {
  enter(tab, "Video width", "{width}")
  enter(tab, "Video height", "{height}")
}

fn shown_size(tab: BrowserTab) -> Text {
  "{tab.value("Video width")} by {tab.value("Video height")}"
}

// The file's name, and then its lines.
fn download(tab: BrowserTab, format: Str) -> List<Text> {
  tab.click(format)
  tab.click("Download")
  file = tab.downloads().last() else panic("nothing was downloaded")
  [file.name] + file.text().lines().map(line => "{line}")
}

fn with_one_mask() -> BrowserTab {
  tab = open_tab("/")
  choose(tab, "Your own recording")
  tab.click(role(:tab, "Masks"))
  tab.click("Add mask")
  for (field, number) in [("X", 300), ("Y", 150), ("Width", 120), ("Height", 30)] {
    enter(tab, field, "{number}")
  }

  tab.click("Export")
  tab
}

test "a CSV at 1920 by 1080 has every row, scaled" {
  tab = open_tab("/")
  tab.click("Export")
  choose_size(tab, 1920, 1080)
  file = download(tab, "CSV")
  expect file[0] == "masks-leaking-1920x1080.csv"
  expect file[2..].size == 140
  expect file[2..4] == [`"Name mask",0,40,310,550,296,68`, `"Name mask",41,41,310,546,296,70`]
  expect tab.has_text(role(:dialog), "for a video of 1920 by 1080 pixels at 30 frames a second.")
}

test "a filter follows one size and then another" {
  tab = with_one_mask()
  choose_size(tab, 1280, 720)
  expect download(tab, "FFmpeg") == [
    "masks-1280x720.txt",
    "drawbox=x=400:y=200:w=160:h=40:c=black:t=fill:enable='between(n,0,299)'",
  ]
  choose_size(tab, 640, 360)
  expect download(tab, "FFmpeg")[1].starts_with("drawbox=x=200:y=100:w=80:h=20:")
}

test "the dialog opens at the size that it had, and scales a mask that's off the screen" {
  tab = with_one_mask()
  choose_size(tab, 1440, 900)
  expect download(tab, "CSV")[2..] == [`"Mask 1",0,299,450,250,180,50`]
  tab.click("Close")
  enter(tab, "X", "-30")
  enter(tab, "Y", "-15")
  tab.click("Export")
  expect shown_size(tab) == "1440 by 900"
  expect download(tab, "CSV")[2..] == [`"Mask 1",0,299,-45,-25,180,50`]
}

test "a size outside its limits becomes the nearest limit" {
  tab = with_one_mask()
  choose_size(tab, 10, 9999)
  expect shown_size(tab) == "320 by 2160"
  file = download(tab, "CSV")
  expect file[0] == "masks-320x2160.csv" and file[2..] == [`"Mask 1",0,299,100,600,40,120`]
  choose_size(tab, 3841, -1)
  expect shown_size(tab) == "3840 by 180"
  choose_size(tab, 5000, 179)
  expect shown_size(tab) == "3840 by 180"
}

test "a size changes only the export, and lasts for every recording until a reload" {
  tab = open_tab("/")
  tab.click("Export")
  choose_size(tab, 1920, 1080)
  tab.click("Close")
  expect tab.is_disabled("Undo")
  tab.click("Select Email mask")
  seek(tab, 40)
  expect values(tab, ["X", "Y", "Width", "Height"]) == "155 349 202 30"

  tab.click("Export")
  tab.click("Fix all first")
  expect download(tab, "JSON")[0] == "masks-1920x1080.json"
  tab.click("Close")
  choose(tab, "Rotating an API key")
  tab.click("Export")
  expect shown_size(tab) == "1920 by 1080"

  tab.reload()
  tab.click("Export")
  expect shown_size(tab) == "960 by 540"
  expect download(tab, "JSON")[0] == "masks-leaking.json"
}

test "each tab has its own size" {
  (tab, other) = (open_tab("/"), open_tab("/"))
  tab.click("Export")
  other.click("Export")
  choose_size(tab, 1920, 1080)
  other.click("Fix all first")
  expect download(other, "CSV")[0] == "masks.csv"
  expect download(tab, "CSV")[0] == "masks-1920x1080.csv"
}

test "what's shown, copied and downloaded follows a size as it's typed" {
  tab = open_tab("/")
  tab.click("Export")
  tab.type("Video width", "3840")
  tab.type("Video height", "2160")
  expect tab.has_text(role(:dialog), "for a video of 3840 by 2160 pixels")
  expect tab.has_text(role(:dialog), "masks-leaking-3840x2160.json")
  expect tab.has_text(role(:dialog), `"height": 2160`)
  tab.click("Copy code")
  tab.click("Download")
  expected = Format.json.write(Sample.refund.project(), Video { width: 3840, height: 2160 })
  expect tab.copied() == expected and tab.downloads()[0].text() == expected
}

test "a size is set by keyboard, and is kept when Escape closes the dialog" {
  tab = with_one_mask()
  tab.press_in("Video width", "up")
  tab.press("tab")
  expect tab.is_focused("Video height")

  // In a field, this is no Undo of the mask's last edit.
  tab.press("ctrl+z")
  tab.type("Video height", "9999")
  tab.press("escape")
  expect tab.is_disabled("Redo")
  tab.click("Export")
  expect shown_size(tab) == "961 by 2160"
}

test "a size that's left blank, or isn't whole, stays as it was" {
  tab = open_tab("/")
  tab.click("Export")
  choose_size(tab, 1920, 1080)
  tab.type("Video width", each("", "1280.5"))
  tab.press("tab")
  expect shown_size(tab) == "1920 by 1080"
  expect tab.has_text(role(:dialog), "masks-leaking-1920x1080.json")
}

test "on a phone, the size fits, and entering it doesn't move Download from under a finger" {
  tab = open_tab("/")
  tab.resize(each(320, 375), 900)
  tab.tap("Export")
  tab.type("Video width", "9999")
  before = tab.bounding_box(css(".export footer"))
  tab.tap("Download")
  expect tab.bounding_box(css(".export footer")) == before
  expect tab.downloads().map(file => file.name) == ["masks-leaking-3840x540.json"]
  expect not tab.overflows_horizontally(css("html, .export"))
}
