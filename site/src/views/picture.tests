// The picture mustn't show what the audit calls hidden. To see what it does show, a frame is drawn
// again with other private values, and the two screenshots are compared.
// These tests start a process, so a plain `stet test` leaves them out. test/picture.sh runs them.
import json
import test_tabs { browser_only, css, open_tab }
import ../page { seek }
import ../rules/audit { judge_all, leaks_in_order }
import ../rules/project { Project }
import ../rules/recording { Pose }
import ../rules/rect { Pixel }
import ../rules/scenes { frames, pin_box, recording_of, still_mask, window_at }
import ../rules/track { Track }
import ../samples/apps { App }
import ../samples/samples { Sample }

port Screenshots {
  // The pixels of an area that differ between two screenshots, counted from the area's corner.
  differences(one: Str, other: Str, area: Rect) -> List<Pixel>
}

with test_tabs, Screenshots = process("./screenshots.py")

data Device { width: Int, height: Int, pixel_ratio: F64 = 1.0 }

// At this size, each pixel of the recording is one of the screenshot's.
const full_size = Device { width: 1344, height: 1401 }

// Takes a screenshot of a frame as posted, and returns where the stage is in it. How Chromium
// smooths a curve depends on what it painted before. So each screenshot has a new browser, the same
// steps and a resize at the end, which repaints the whole stage.
fn photograph(name: Str, project: Project, frame: Int, device: Device) -> Rect {
  tab = open_tab("/", browser: name)
  tab.store(:unsent, "work", `{"edited":[["refund",` + json.encode(project) + `]]}`)
  tab.click("As posted")
  seek(tab, frame)
  tab.resize(device.width, device.height, pixel_ratio: device.pixel_ratio)
  tab.screenshot(name)
  stage = tab.bounding_box(css("#screen"))
  tab.close()
  if device == full_size {
    expect (stage.width, stage.x, stage.y) == (960.0, stage.x.round(), stage.y.round())
  }

  Rect {
    left: whole((stage.x * device.pixel_ratio).floor()),
    top: whole((stage.y * device.pixel_ratio).floor()),
    right: whole(((stage.x + stage.width) * device.pixel_ratio).ceil()),
    bottom: whole(((stage.y + stage.height) * device.pixel_ratio).ceil()),
  }
}

fn whole(pixels: F64) -> Int { pixels.to_int() else panic("the stage is on the screen") }

// Every letter of every private value becomes a solid block.
fn blotted(take project: Project) -> Project {
  project.change_windows(windows => {
    for edit window in windows {
      for edit row in window.rows {
        if row.is_private { row.value = "█".repeat(row.value.char_count()) }
      }
    }
  })

  project
}

// The pixels of a frame, as posted, that depend on a private value.
fn telling_pixels(
  name: Str,
  project: Project,
  frame: Int,
  device: Device = full_size,
) -> List<Pixel> {
  stage = photograph(name, project, frame, device)
  expect photograph("{name}-blotted", blotted(project), frame, device) == stage
  Screenshots.differences(name, "{name}-blotted", stage)
}

// Those pixels are all ones that the audit calls exposed. Returns the fields that they belong to.
fn readable_fields(name: Str, project: Project, frame: Int) -> List<Text> {
  var telling = telling_pixels(name, project, frame), labels = List<Text>()
  for field in project.recording.private_fields() {
    pieces = exposed(project.recording, project.masks, field, frame)
    rest = telling.filter(pixel => not pieces.any(piece => piece.has(pixel)))
    if rest.size < telling.size { labels.push(project.recording.label(field)) }
    telling = rest
  }

  expect telling.first() is none
  labels
}

fn labeled(label: Str, x: Int, y: Int) -> MockWindow {
  MockWindow {
    ..window_at(x, y),
    id: x + y,
    rows: [Row { label, value: "Wgj@", is_private: true }],
  }
}

// Each way of hiding a field cuts through the letters of one here.
fn half_hidden() -> Recording {
  scrolled = Track(0, Pose { x: 220, y: 0, scroll: 24 })
  recording_of([
    labeled("Plain", 0, 0),
    MockWindow { ..labeled("Scrolled", 220, 0), path: scrolled },
    MockWindow { ..labeled("Narrow", 440, 0), width: 136 },
    MockWindow { ..labeled("Short", 660, 0), height: 56 },
    labeled("Under a bar", 0, 150),
    MockWindow { ..labeled("", 100, 206), rows: [] },
    labeled("Under paper", 330, 150),
    MockWindow { ..labeled("", 466, 140), rows: [] },
    MockWindow { ..labeled("Closed", 0, 400), span: frames(1, 11) },
    labeled("Off screen", 824, 400),
  ])
}

test "a field shows only where the audit says that it does" {
  browser_only()
  set_time_limit(120s)
  late_mask = still_mask(pin_box, frames(1, 11))
  expect readable_fields("bare", Project(half_hidden(), [late_mask]), 0)
    == ["Plain", "Scrolled", "Narrow", "Short", "Under a bar", "Under paper", "Off screen"]
}

test "masks with no pixel to spare hide everything, even where two meet" {
  browser_only()
  set_time_limit(120s)
  var project = Project(half_hidden(), [still_mask(Rect(112, 44, 20, 24), frames(0, 0))])
  for field in half_hidden().private_fields() {
    for piece in exposed(half_hidden(), project.masks, field, 0) { project.add_mask(0, piece) }
  }

  expect telling_pixels("tight", project, 0).first() is none
}

test "the samples show just their leaks, and nothing after Fix all" {
  browser_only()
  set_time_limit(120s)
  (sample, frame, leaking) = each(
    (Sample.refund, 50, "Email, Address"),
    (Sample.api_key, 90, "New key, Owner, Webhook"),
    (Sample.spammer, 200, "moss_art, deals4u, Last IP"),
  )
  var project = sample.project()
  expect readable_fields(sample.name, project, frame).join(", ") == leaking
  project.fix_all()
  expect telling_pixels("{sample.name}-fixed", project, frame).first() is none
}

// A terminal that's scrolled until its title bar cuts through the old key, with a mask on each key.
fn scrolled_terminal(first_mask_top: Int) -> Project {
  var project = Sample.blank.project()
  terminal = App.terminal.window(1, frames(0, 299), Track(0, Pose { x: 184, y: 48, scroll: 59 }))
  project.change_windows(windows => windows.push(terminal))
  project.add_mask(0, Rect(296, first_mask_top, 228, 13))
  project.add_mask(0, Rect(296, 249, 228, 24))
  project
}

fn leak_labels(project: Project) -> List<Text> {
  leaks = leaks_in_order(judge_all(project.recording, project.masks))
  leaks.map(leak => leak.label(project.recording))
}

test "a mask that ends at a title bar leaves no hairline of the letters" {
  browser_only()
  set_time_limit(120s)
  (width, height) = each((1280, 720), (1440, 900), (1920, 1080), (390, 800))
  device = Device { width, height }
  expect leak_labels(scrolled_terminal(80)).is_empty()
  expect telling_pixels("hairline", scrolled_terminal(80), 0, device: device).size == 0
}

test "a mask that ends a pixel short of a title bar shows the letters" {
  browser_only()
  set_time_limit(120s)
  device = Device { width: 1920, height: 1080 }
  expect leak_labels(scrolled_terminal(81)) == ["Old key, frames 0–299"]
  expect telling_pixels("short", scrolled_terminal(81), 0, device: device).size > 0
}
