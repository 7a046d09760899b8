import ../rules/rect { Rect }

fn edited(sample: Sample) -> Project {
  var project = sample.project()
  project.add_mask(0, Rect(1, 2, 3, 4))
  project
}

// The text that the page saves for one recording.
pub fn entry_for(sample: Sample, project: Project) -> Text {
  var work = Work {}
  work.edited[sample] = project
  entries = json.try_decode<Entries>(json.encode(work)) else panic("it was just written")
  entries.edited[0].json()
}

fn entry(sample: Sample) -> Text { entry_for(sample, edited(sample)) }

// Reads an entry that has been put between two sound ones.
fn read_between(middle: Str) -> Work? {
  read_work(`{"edited":[` + [entry(:refund), middle, entry(:blank)].join(",") + "]}")
}

fn damaged_samples(work: Work) -> List<Sample> { Sample.all.filter(it => work.is_damaged(it)) }

test "an entry that names no recording is kept, and could be the work on any that has none" {
  middle = each(entry(:spammer).replace(`"spammer"`, `"spamer"`), "[]", "null", "7", "\{}")
  work = read_between(middle) else panic("it's JSON")
  expect work.edited.values() == [edited(:refund), edited(:blank)]
  expect damaged_samples(work) == [Sample.api_key, Sample.spammer]
  expect work.set_aside.map(raw => raw.json()) == [middle]
}

test "a recording with two entries is damaged" {
  work = read_between(entry(:refund)) else panic("it's JSON")
  expect work.edited.values() == [edited(:blank)]
  expect damaged_samples(work) == [Sample.refund] and work.set_aside.size == 2
}

test "an entry that's nested too deeply to read costs no other" {
  work =
    read_between(`["spammer",` + "[".repeat(20_000) + "]".repeat(20_001)) else panic("it's JSON")
  expect work.edited.size == 2 and damaged_samples(work) == [Sample.spammer]
}

test "what's set aside is kept through later saves and later damage" {
  first = read_between(`["spammer",1]`) else panic("it's JSON")
  expect read_work(json.encode(first)) == first
  second = read_work(json.encode(first).replace(`"Name mask"`, "0")) else panic("it's JSON")
  expect damaged_samples(second) == [Sample.refund, Sample.spammer] and second.set_aside.size == 2
}

test "a slip anywhere in an entry costs no other, if the entry is still JSON" (at: u16, slip: u8) {
  (sound, slips) = (entry(:api_key), ["", "9", "-", "x", "999", ".5", "e9", "null"])
  cut = at % sound.size
  middle = "{sound.first_bytes(cut)}{slips[slip % slips.size]}{sound.bytes[cut + 1..].utf8_lossy()}"
  if json.try_decode<RawJson>(middle) is none { return }
  work = read_between(middle) else panic("it's JSON")
  expect work.project(:refund) == edited(:refund) and work.project(:blank) == edited(:blank)
  expect work.is_damaged(:api_key) == not work.edited.has(:api_key)
  expect work.is_damaged(:api_key) == (work.set_aside.map(raw => raw.json()) == [middle])
}

const first_release_work: Str = embed "../samples/first_release_work.json"

test "what the first release saved is still read beside a damaged entry" {
  work = read_work(first_release_work.replace(`{"edited":[`, `{"edited":[["refund",1],`))
  expect work?.edited == read_work(first_release_work)?.edited
  expect work?.edited.size == 1
}

test "work that was saved before windows had marks opens unchanged" {
  before = entry(:spammer).replace(`,"marks":[]`, "")
  expect before != entry(:spammer) and not before.contains("marks")
  expect read_between(before)?.edited.get(:spammer) == edited(:spammer)
}
