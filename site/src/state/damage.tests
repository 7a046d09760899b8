// What the page makes of saved work that has been damaged.
import json
import test_tabs { BrowserTab, TabStorageArea, open_tab }
import ../page {
  choose, listed_leaks, mask_count, saved_work, says_unreadable, store_work, work_key,
}
import ../rules/rect { Rect }
import ../rules/recording { Pose }
import ../rules/track { Track }
import ../samples/apps { App }
import ../samples/samples { Sample }
import ./fixtures { entry_for }

with test_tabs

// Changes the last place where the saved work has some text, and reloads.
fn damage(tab: BrowserTab, sound: Str, damaged: Str) {
  parts = saved_work(tab).split_text(sound).list()
  expect parts.size > 1
  last = parts.size - 1
  store_work(tab, parts[..last].join(sound) + damaged + parts[last])
  tab.reload()
}

// Opens a recording, and gives its masks, its leaks and whether it has the warning.
fn look_at(tab: BrowserTab, title: Str) -> (Int, Int, Bool) {
  choose(tab, title)
  (mask_count(tab), listed_leaks(tab).size, says_unreadable(tab))
}

test "a mask that outlasts one recording doesn't cost the work on another" {
  tab = open_tab("/")
  tab.click("Fix all")
  choose(tab, "Banning a spammer")
  tab.click("Fix all")
  damage(tab, `"last":200`, `"last":999`)
  expect look_at(tab, "Refunding an order") == (7, 0, false)

  tab.press("m")
  tab.reload()
  expect look_at(tab, "Refunding an order") == (8, 0, false)
  choose(tab, "Banning a spammer")
  expect says_unreadable(tab) and mask_count(tab) == 0
}

test "a recording in which two masks share an id is damaged" {
  tab = open_tab("/")
  tab.click("Fix all")
  choose(tab, "Rotating an API key")
  tab.press("m")
  api_key = look_at(tab, "Rotating an API key")
  damage(tab, `"id":2,"name":"Email mask"`, `"id":1,"name":"Email mask"`)
  expect look_at(tab, "Refunding an order") == (5, 5, true)
  expect look_at(tab, "Rotating an API key") == api_key and api_key.0 == 1
}

// A recording's saved text, once it has been given two windows and two masks.
fn entry_of(sample: Sample) -> Text {
  var project = sample.project()
  for id in [71, 72] {
    window = App.notice.window(id, project.recording.whole(), Track(0, Pose { x: 0, y: 0 }))
    project.change_windows(windows => windows.push(window))
    project.add_mask(7, Rect(id, 10, 700, 20))
  }

  entry_for(sample, project)
}

table Damage     | sound: Str        | damaged: Str {
  late_keyframe  | `"frame":7,`      | `"frame":300,`
  empty_box      | `"right":771`     | `"right":71`
  no_frames      | `"frames":`       | `"frames":-`
  huge_number    | `"left":71`       | `"left":1e999`
  wrong_type     | `"left":71`       | `"left":"71"`
  missing_field  | `"recording":`    | `"lost":`
  repeated_field | `"left":71`       | `"left":71,"left":72`
  unknown_case   | `"look":"notice"` | `"look":"banner"`
  mask_id        | `"id":2,"name":`  | `"id":1,"name":`
  window_id      | `"id":72,`        | `"id":71,`
  extra_item     | `,{"recording"`   | `,null,{"recording"`
}

test "whatever the damage, it costs only its own recordings, and their text is never lost" {
  set_time_limit(120s)
  turn = each(0..Damage.all.size)
  kind = Damage.all[turn]

  // Each recording has its turns at being one of the two that are damaged.
  victims = [Sample.all[turn % 4], Sample.all[(turn + 1) % 4]]
  entries = Map.of(Sample.all, sample => {
    entry = entry_of(sample)
    (sample, if victims.has(sample) { entry.replace(kind.sound, kind.damaged) } else { entry })
  })

  tab = open_tab("/")
  store_work(tab, `{"edited":[` + entries.values().join(",") + `]}`)
  tab.reload()

  // Each is found as it was, despite the edits to those before it, and is then edited too.
  for added in [0, 1] {
    for sample in Sample.all {
      (masks, _, has_warning) = look_at(tab, sample.title)
      kept = if victims.has(sample) { 0 } else { 2 }
      expect masks == sample.project().masks.size + kept + added
      expect has_warning == (victims.has(sample) and added == 0)
      tab.press("m")
    }

    tab.reload()
  }

  for sample, entry in entries {
    expect saved_work(tab).contains(entry) == victims.has(sample)
  }
}

// Two recordings are fixed, and then the refund's email is left bare.
fn tab_with_a_bare_email() -> BrowserTab {
  tab = open_tab("/")
  for title in ["Rotating an API key", "Refunding an order"] {
    choose(tab, title)
    tab.click("Fix all")
  }

  tab.click("Select Email mask")
  tab.click("Delete mask")
  tab
}

test "a name that's misspelled or missing is damage, and never makes a bare field safe" {
  set_time_limit(120s)
  tab = tab_with_a_bare_email()
  (sound, damaged) = each(
    (`m.okafor@example.com","is_private"`, `m.okafor@example.com","is_privatd"`),
    (`m.okafor@example.com","is_private":true`, `m.okafor@example.com"`),
    (`"masks"`, `"masms"`),
    (`"marks"`, `"marms"`),
    (`"scroll"`, `"scrolk"`),
  )
  damage(tab, sound, damaged)
  entry = json.parse(saved_work(tab)).at("edited").item(1).raw().json()
  expect entry.starts_with(`["refund"`) and entry.contains(damaged)
  expect look_at(tab, "Refunding an order") == (5, 5, true)
  expect look_at(tab, "Rotating an API key") == (5, 0, false)

  tab.press("m")
  tab.reload()
  expect saved_work(tab).contains(entry)
}

test "work whose list of recordings is misnamed opens as new, with the warning on each" {
  tab = tab_with_a_bare_email()
  tab.reload()
  expect look_at(tab, "Refunding an order") == (6, 1, false)
  expect listed_leaks(tab) == ["Email frames 0–299 300 frames"]

  damage(tab, `"edited"`, `"editee"`)
  for sample in Sample.all {
    (masks, _, has_warning) = look_at(tab, sample.title)
    expect masks == sample.project().masks.size and has_warning
  }
}

test "damaged work is reported until an edit sets it aside, whichever release saved it" {
  set_time_limit(120s)
  tab = open_tab("/")
  tab.click("Fix all")
  expect not says_unreadable(tab)
  saved = saved_work(tab)
  (sound, damaged) = each(
    (`"frame":85`, `"frame":1`),       // Keyframes are out of order.
    (`"right":303`, `"right":155`),    // A box is empty.
    (`"bottom":309`, `"bottom":200`),  // A box is inside out.
    (`"last":199`, `"last":300`),      // A mask outlasts the recording.
    (`"frame":241`, `"frame":300`),    // So does a keyframe.
  )
  area = each(TabStorageArea.unsent, TabStorageArea.local)
  store_work(tab, none)
  store_work(tab, saved.replace(sound, damaged), area: area)
  tab.reload()
  expect listed_leaks(tab).size == 5
  expect says_unreadable(tab)

  tab.press("m")
  expect not says_unreadable(tab)
  entry = json.parse(saved.replace(sound, damaged)).at("edited").item(0).raw().json()
  expect saved_work(tab).ends_with(`"set_aside":[` + entry + "]}")
  if area == :local {
    expect saved_work(tab, area: :local) == saved.replace(sound, damaged)
  }
}

test "the page says when saved work can't be read" {
  tab = open_tab("/")
  tab.click("Fix all")
  store_work(tab, `{"edited":[["refund"`)
  tab.reload()
  expect says_unreadable(tab)

  // It can't be told apart into recordings, so each has the warning, and any edit sets it all
  // aside.
  choose(tab, "Banning a spammer")
  expect says_unreadable(tab)
  tab.press("m")
  choose(tab, "Refunding an order")
  expect not says_unreadable(tab)
  expect tab.stored(:unsent, "{work_key}.unread") == `{"edited":[["refund"`
}
