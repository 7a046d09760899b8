import ../rules/rect { Rect }
import ../rules/scenes { frames, pin_box, recording_of, still_mask, window_at }
import ./fixtures { entry_for, first_release_work }

fn edited(sample: Sample) -> Project {
  var project = sample.project()
  project.add_mask(0, Rect(1, 2, 3, 4))
  project
}

fn entry(sample: Sample) -> Text { entry_for(sample, edited(sample)) }

// Reads an entry that has been put between two sound ones.
fn read_between(middle: Str) -> Work? {
  read_work(`{"edited":[` + [entry(:refund), middle, entry(:blank)].join(",") + "]}")
}

fn damaged_samples(work: Work) -> List<Sample> { Sample.all.filter(it => work.is_damaged(it)) }

test "an entry that names no recording is kept, and could be the work on any that has none" {
  middle = each(entry(:spammer).replace(`"spammer"`, `"spamer"`), "[]", "null", "7", "\{}")
  work = read_between(middle) else panic("it's JSON")
  expect work.edited.values() == [edited(:refund), edited(:blank)]
  expect damaged_samples(work) == [Sample.api_key, Sample.spammer]
  expect work.set_aside.map(raw => raw.json()) == [middle]
}

test "a recording with two entries is damaged" {
  work = read_between(entry(:refund)) else panic("it's JSON")
  expect work.edited.values() == [edited(:blank)]
  expect damaged_samples(work) == [Sample.refund] and work.set_aside.size == 2
}

test "an entry that's nested too deeply to read costs no other" {
  work =
    read_between(`["spammer",` + "[".repeat(20_000) + "]".repeat(20_001)) else panic("it's JSON")
  expect work.edited.size == 2 and damaged_samples(work) == [Sample.spammer]
}

test "what's set aside is kept through later saves and later damage" {
  first = read_between(`["spammer",1]`) else panic("it's JSON")
  expect read_work(json.encode(first)) == first
  second = read_work(json.encode(first).replace(`"Name mask"`, "0")) else panic("it's JSON")
  expect damaged_samples(second) == [Sample.refund, Sample.spammer] and second.set_aside.size == 2
}

test "a slip anywhere in an entry costs no other, if the entry is still JSON" (at: u16, slip: u8) {
  (sound, slips) = (entry(:api_key), ["", "9", "-", "x", "999", ".5", "e9", "null"])
  cut = at % sound.size
  middle = "{sound.first_bytes(cut)}{slips[slip % slips.size]}{sound.bytes[cut + 1..].utf8_lossy()}"
  if json.try_decode<RawJson>(middle) is none { return }
  work = read_between(middle) else panic("it's JSON")
  expect work.project(:refund) == edited(:refund) and work.project(:blank) == edited(:blank)
  expect work.is_damaged(:api_key) == not work.edited.has(:api_key)
  expect work.is_damaged(:api_key) == (work.set_aside.map(raw => raw.json()) == [middle])
}

test "what the first release saved is still read beside a damaged entry" {
  work = read_work(first_release_work.replace(`{"edited":[`, `{"edited":[["refund",1],`))
  expect work?.edited == read_work(first_release_work)?.edited
  expect work?.edited.size == 1
}

test "work that was saved before windows had marks opens unchanged" {
  before = entry(:spammer).replace(`,"marks":[]`, "")
  expect before != entry(:spammer) and not before.contains("marks")
  expect read_between(before)?.edited.get(:spammer) == edited(:spammer)
}

// Every way to spoil one name of a JSON value, at any depth. Each comes with whether an earlier
// release could have saved that, since those had no marks, versions or damage set aside.
fn spoiled(sound: json.Tree) -> List<(json.Tree, Bool)> {
  var all = List<(json.Tree, Bool)>()
  match sound {
    :list(items) => for at, item in items {
      for (changed, is_old) in spoiled(item) {
        var others = copy items
        others[at] = changed
        all.push((:list(others), is_old))
      }
    }
    :object(fields) => {
      all.push((with_member(sound, "extra", :null), false))
      for at, name in fields.names {
        var without = copy sound
        _ = without.remove(name)
        all.push((without, name is "marks" | "stet_version" | "set_aside"))
        all.push((with_member(without, "{name}x", fields.values[at]), false))
        all.push((with_member(sound, name, :null), false))
        for (changed, is_old) in spoiled(fields.values[at]) {
          all.push((with_member(sound, name, changed), is_old))
        }
      }
    }
    else => {}
  }

  all
}

fn with_member(take tree: json.Tree, name: Str, take value: json.Tree) -> json.Tree {
  _ = tree.put(name, value)
  tree
}

// It has a window and a mask, and so every name that the page writes for a recording.
fn small_project() -> Project {
  Project(recording_of([window_at(0, 0)]), [still_mask(pin_box, frames(0, 11))])
}

test "whichever name of a recording is spoiled, that one has the warning, and no other" {
  sound = json.parse(entry_for(:api_key, small_project())).tree()
  expect spoiled(sound).size > 100
  for (tree, is_old) in spoiled(sound) {
    work = read_between(tree.json()) else panic("it's JSON")
    expect work.project(:refund) == edited(:refund) and work.project(:blank) == edited(:blank)
    if is_old {
      expect work.project(:api_key) == small_project() and damaged_samples(work).is_empty()
    } else {
      expect damaged_samples(work) == [Sample.api_key] and not work.edited.has(:api_key)
      expect work.set_aside.map(raw => raw.json()) == [tree.json()]
    }
  }
}

test "however many recordings have work, none of its names can be spoiled without a warning" {
  var sound = Work {}
  for sample in Sample.all[..each(0, 1, 4)] { sound.edited[sample] = small_project() }
  for (tree, is_old) in spoiled(json.parse(json.encode(sound)).tree()) {
    // The page warns of a text that can't be read at all.
    work = read_work(tree.json())
    expect is_old == (work is some(found) and damaged_samples(found).is_empty())
  }
}

test "a stray name beside the recordings costs none of them, and is kept" {
  sound = json.encode(read_between(`["spammer",1]`) else panic("it's JSON"))
  work = read_work(sound.replace("set_aside", "set_asidf")) else panic("it's JSON")
  expect work.edited.values() == [edited(:refund), edited(:blank)]
  expect damaged_samples(work) == [Sample.api_key, Sample.spammer]
  expect work.set_aside.map(raw => raw.json()) == [`{"set_asidf":[["spammer",1]]}`]
}

test "if every recording has work, a stray name warns on each until the next edit" {
  entries = Sample.all.map(entry).join(",")
  var work = read_work(`{"extra":1,"edited":[` + entries + "]}") else panic("it's JSON")
  expect damaged_samples(work) == Sample.all and work.edited.size == 4
  work.set(:blank, small_project())
  expect damaged_samples(work).is_empty() and read_work(json.encode(work)) == work
}

expect read_work(`{"edited":[` + entry(:refund) + `],"edited":[]}`) is none
