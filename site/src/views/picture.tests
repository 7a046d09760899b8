// The picture mustn't show what the audit calls hidden. To see what it does show, a frame is drawn
// again with other private values, and the two screenshots are compared.
// These tests start a process, so a plain `stet test` leaves them out. test/picture.sh runs them.
import test_tabs { browser_only }
import ../rules/audit { judge_all, leaks_in_order }
import ../rules/names { FieldNames }
import ../rules/project { Project }
import ../rules/recording { Pose }
import ../rules/rect { Pixel }
import ../rules/scenes { frames, pin_box, recording_of, still_mask, window_at }
import ../rules/track { Track }
import ../samples/apps { App }
import ../samples/samples { Sample }
import ./screenshots { Device, Screenshots, full_size, half_hidden, photograph }

with test_tabs, Screenshots = process("./screenshots.py")

// Every letter of every private value becomes a solid block.
fn blotted(take project: Project) -> Project {
  project.change_windows(windows => {
    for edit window in windows {
      for edit row in window.rows {
        if row.is_private { row.value = "█".repeat(row.value.char_count()) }
      }
    }
  })

  project
}

// Where a piece of the recording is on a stage. A scaled one's edges fall between pixels.
fn on_stage(piece: Rect, stage: Rect) -> Rect {
  if stage.width() == screen.width() { return piece }
  Rect {
    left: piece.left * stage.width() / screen.width(),
    top: piece.top * stage.height() / screen.height(),
    right: piece.right * stage.width() / screen.width(),
    bottom: piece.bottom * stage.height() / screen.height(),
  }.padded(2)
}

// On each device, the pixels of a frame as posted that depend on a private value are all ones that
// the audit calls exposed, and they belong to just these fields.
fn expect_readable(fields: Str, name: Str, project: Project, frame: Int, devices: [Device]) {
  stages = photograph(name, project, frame, devices)
  expect photograph("{name}-blotted", blotted(project), frame, devices) == stages
  for i, stage in stages {
    var telling = Screenshots.differences("{name}-{i}", "{name}-blotted-{i}", stage)
    var labels = List<Text>()
    for field in project.recording.private_fields() {
      pieces = exposed(project.recording, project.masks, field, frame)
      rest = telling.filter(pixel => not pieces.any(piece => on_stage(piece, stage).has(pixel)))
      if rest.size < telling.size { labels.push(project.recording.label(field)) }
      telling = rest
    }

    expect (devices[i], labels.join(", "), telling.size) == (devices[i], fields, 0)
  }
}

test "a field shows only where the audit says that it does" {
  browser_only()
  set_time_limit(120s)
  late_mask = still_mask(pin_box, frames(1, 11))
  fields = "Plain, Scrolled, Narrow, Short, Under a bar, Under paper, Off screen"
  expect_readable(fields, "bare", Project(half_hidden(), [late_mask]), 0, [full_size])
}

// The stage is shrunk and enlarged, by many different fractions.
const all_sizes: List<Device> = [
  full_size,
  Device { width: 320, height: 600 },
  Device { width: 390, height: 800 },
  Device { width: 412, height: 700, pixel_ratio: 2.625 },
  Device { width: 701, height: 500 },
  Device { width: 1001, height: 613, pixel_ratio: 1.25 },
  Device { width: 1280, height: 720 },
  Device { width: 1440, height: 900 },
  Device { width: 1920, height: 1080 },
]

test "at any size, masks with no pixel to spare hide everything, even where two meet" {
  browser_only()
  set_time_limit(120s)
  var project = Project(half_hidden(), [still_mask(Rect(112, 44, 20, 24), frames(0, 0))])
  for field in half_hidden().private_fields() {
    for piece in exposed(half_hidden(), project.masks, field, 0) { project.add_mask(0, piece) }
  }

  expect_readable("", "tight", project, 0, all_sizes)
}

// Each field shows one row or column of its letters, between a mask and one of the things that can
// cut a field off. The one in the corner is between two masks.
test "at any size, a leak that's one pixel thick shows, and nothing else does" {
  browser_only()
  set_time_limit(120s)
  var project = Project(half_hidden(), [still_mask(Rect(112, 44, 20, 24), frames(0, 0))])
  for box in [
    Rect(133, 44, 27, 24),
    Rect(332, 33, 48, 11),
    Rect(552, 44, 23, 24),
    Rect(772, 44, 48, 11),
    Rect(112, 194, 48, 11),
    Rect(442, 194, 23, 24),
    Rect(936, 444, 23, 24),
  ] {
    project.add_mask(0, box)
  }

  fields = "Plain, Scrolled, Narrow, Short, Under a bar, Under paper, Off screen"
  expect_readable(fields, "thin", project, 0, all_sizes)
}

test "the samples show just their leaks, and nothing after Fix all" {
  browser_only()
  set_time_limit(120s)
  (sample, frame, leaking) = each(
    (Sample.refund, 50, "Email, Address"),
    (Sample.api_key, 90, "New key, Owner, Webhook"),
    (Sample.spammer, 200, "moss_art, deals4u, Last IP"),
  )
  var project = sample.project()
  expect_readable(leaking, sample.name, project, frame, [full_size])
  project.fix_all()
  expect_readable("", "{sample.name}-fixed", project, frame, [full_size])
}

// One window, with a row for each value.
fn form_of(label: Str, values: [Text]) -> Project {
  rows = values.map(value => Row { label, value })
  window = MockWindow { ..window_at(0, 0), title: label, width: 300, height: 540, rows }
  Project(recording_of([window]), [])
}

// Where two projects look different on their first frame.
fn differences_between(name: Str, one: Project, other: Project) -> List<Pixel> {
  stages = photograph(name, one, 0, [full_size])
  expect photograph("{name}-other", other, 0, [full_size]) == stages
  Screenshots.differences("{name}-0", "{name}-other-0", stages[0])
}

test "a value's letters stay inside its box, in any script" {
  browser_only()
  set_time_limit(120s)
  values: List<Text> = [
    "界",
    "山田太郎",
    "🔑",
    "🔑🏠🔑🏠",
    "﷽",
    "⸻",
    "مرحبا بالعالم",
    "\u{202e}שלום abc",
    "a{"\u{30d}".repeat(6)}{"\u{329}".repeat(6)}",
    "a     b",
  ]
  (project, plain) =
    (form_of("", values), form_of("", values.map(it => "-".repeat(it.char_count()))))
  var telling = differences_between("scripts", project, plain)
  for row in 0..values.size {
    box = project.recording.field_box(Field { window: 0, row }, 0)
    expect telling.any(pixel => box.has(pixel))
    telling.retain(pixel => not box.has(pixel))
  }

  expect telling.is_empty()
}

test "a long title or label is cut short of the window's edge, and of its value" {
  browser_only()
  set_time_limit(120s)
  values: List<Text> = ["1", ""]
  long = form_of("W".repeat(40), values)
  var telling = differences_between("long", long, form_of("", values))
  for room in [Rect(68, 0, 226, 32), Rect(16, 44, 90, 24), Rect(16, 80, 278, 24)] {
    expect telling.any(pixel => room.has(pixel))
    telling.retain(pixel => not room.has(pixel))
  }

  expect telling.is_empty()
}

// A terminal that's scrolled until its title bar cuts through the old key, with a mask on each key.
fn scrolled_terminal(first_mask_top: Int) -> Project {
  var project = Sample.blank.project()
  terminal = App.terminal.window(1, frames(0, 299), Track(0, Pose { x: 184, y: 48, scroll: 59 }))
  project.change_windows(windows => windows.push(terminal))
  project.add_mask(0, Rect(296, first_mask_top, 228, 13))
  project.add_mask(0, Rect(296, 249, 228, 24))
  project
}

fn leak_labels(project: Project) -> List<Text> {
  leaks = leaks_in_order(judge_all(project.recording, project.masks))
  leaks.map(leak => leak.label(FieldNames(project.recording)))
}

test "a mask that ends at a title bar leaves no hairline of the letters" {
  browser_only()
  set_time_limit(120s)
  devices = [(1280, 720), (1440, 900), (1920, 1080), (390, 800)].map(((width, height)) => Device {
    width,
    height,
  })

  expect leak_labels(scrolled_terminal(80)).is_empty()
  expect_readable("", "hairline", scrolled_terminal(80), 0, devices)
}

test "a mask that ends a pixel short of a title bar shows the letters" {
  browser_only()
  set_time_limit(120s)
  expect leak_labels(scrolled_terminal(81)) == ["Old key, frames 0–299"]
  expect_readable("Old key", "short", scrolled_terminal(81), 0, [
    Device { width: 1920, height: 1080 },
  ])
}
