// The saved edits to all the recordings. If they can't be read together, each is read by itself, so
// that damage to one does the others no harm.
import json { Json, RawJson }
import ../rules/project { Project }
import ../samples/samples { Sample }

// Each sample keeps its own edits, so opening another loses nothing. `set_aside` has the text of
// each entry of `edited` that has ever been found damaged.
pub data Work { edited: Map<Sample, Project> = Map(), set_aside: List<RawJson> = [] }

pub Work is Json { is_saved = true }

// The same text, with its entries unread. A sound one is a sample and its project: ["refund", {…}].
data Entries { edited: List<RawJson> = [], set_aside: List<RawJson> = [] }

Entries is Json

// Returns none if the text can't be told apart into recordings.
pub fn read_work(text: Str) -> Work? {
  json.try_decode<Work>(text) else sort_out(try json.try_decode<Entries>(text))
}

fn sort_out(entries: Entries) -> Work {
  // Whatever the other entries hold, a sound one is opened, and any other is kept.
  claim every entry in entries.edited {
    match read_entry(entry, entries.edited) {
      some((sample, project)) => result.edited.get(sample) == project
      none => result.set_aside.has(entry)
    }
  }

  claim every entry in entries.set_aside { result.set_aside.has(entry) }

  var work = Work { set_aside: entries.set_aside }
  for entry in entries.edited {
    match read_entry(entry, entries.edited) {
      some((sample, project)) => work.edited[sample] = project
      none => work.set_aside.push(entry)
    }
  }

  work
}

// An entry is read as a Work of its own, since only a saved type heeds the versions of its masks.
fn read_entry(entry: RawJson, all: [RawJson]) -> (Sample, Project)? {
  sample = try owner(entry)

  // If two entries are for one recording, there's no telling which is right.
  if all.count(other => owner(other) == sample) > 1 { return none }
  alone = try json.try_decode<Work>(json.encode(Entries { edited: [entry] }))
  (sample, try alone.edited.get(sample))
}

// The recording that an entry is for, or none if even that can't be read.
fn owner(entry: RawJson) -> Sample? {
  parts = try json.try_decode<List<RawJson>>(entry.text())
  json.try_decode<Sample>((try parts.first()).text())
}

pub fn Work.project(self, sample: Sample) -> Project { @edited.get(sample) else sample.project() }

// A recording counts as damaged until it's edited again. An entry with no owner could be anyone's.
pub fn Work.is_damaged(self, sample: Sample) -> Bool {
  not @edited.has(sample) and @set_aside.any(entry => (owner(entry) else sample) == sample)
}
