// Helpers for picture.tests and painting.tests, which compare screenshots of the stage.
import json
import test_tabs { css, open_tab }
import ../page { seek, store_work }
import ../rules/project { Project }
import ../rules/recording { MockWindow, Pose, Recording, Row }
import ../rules/rect { Pixel, Rect }
import ../rules/scenes { frames, recording_of, window_at }
import ../rules/track { Track }

pub port Screenshots {
  // The pixels of an area that differ between two screenshots, counted from the area's corner.
  differences(one: Str, other: Str, area: Rect) -> List<Pixel>
}

pub data Device { width: Int, height: Int, pixel_ratio: F64 = 1.0 }

// At this size, each pixel of the recording is one of the screenshot's.
pub const full_size = Device { width: 1344, height: 1401 }

// Takes a screenshot of a frame as posted on each device, and returns where the stage is in each.
// How Chromium smooths a curve depends on what it painted before. So each series has a new browser,
// the same steps and a resize before each screenshot, which repaints the whole stage.
pub fn photograph(name: Str, project: Project, frame: Int, devices: [Device]) -> List<Rect> {
  tab = open_tab("/", browser: name)
  store_work(tab, `{"edited":[["refund",` + json.encode(project) + `]]}`)
  tab.click("As posted")
  seek(tab, frame)

  var stages = List<Rect>()
  for i, device in devices {
    tab.resize(device.width, device.height, pixel_ratio: device.pixel_ratio)
    tab.screenshot("{name}-{i}")
    stage = tab.bounding_box(css("#screen"))
    if device == full_size {
      expect (stage.width, stage.x, stage.y) == (960.0, stage.x.round(), stage.y.round())
    }

    stages.push(Rect {
      left: whole((stage.x * device.pixel_ratio).floor()),
      top: whole((stage.y * device.pixel_ratio).floor()),
      right: whole(((stage.x + stage.width) * device.pixel_ratio).ceil()),
      bottom: whole(((stage.y + stage.height) * device.pixel_ratio).ceil()),
    })
  }

  tab.close()
  stages
}

fn whole(pixels: F64) -> Int { pixels.to_int() else panic("the stage is on the screen") }

pub fn labeled(label: Str, x: Int, y: Int) -> MockWindow {
  MockWindow {
    ..window_at(x, y),
    id: x + y,
    rows: [Row { label, value: "Wgj@", is_private: true }],
  }
}

// Each way of hiding a field cuts through the letters of one here.
pub fn half_hidden() -> Recording {
  scrolled = Track(0, Pose { x: 220, y: 0, scroll: 24 })
  recording_of([
    labeled("Plain", 0, 0),
    MockWindow { ..labeled("Scrolled", 220, 0), path: scrolled },
    MockWindow { ..labeled("Narrow", 440, 0), width: 136 },
    MockWindow { ..labeled("Short", 660, 0), height: 56 },
    labeled("Under a bar", 0, 150),
    MockWindow { ..labeled("", 100, 206), rows: [] },
    labeled("Under paper", 330, 150),
    MockWindow { ..labeled("", 466, 140), rows: [] },
    MockWindow { ..labeled("Closed", 0, 400), span: frames(1, 11) },
    labeled("Off screen", 824, 400),
  ])
}
