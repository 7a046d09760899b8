// The saved edits to all the recordings. If they can't be read together, each is read by itself, so
// that damage to one does the others no harm.
import json { Json, RawJson, Tree }
import ../rules/project { Project }
import ../samples/samples { Sample }

// Each sample keeps its own edits, so opening another loses nothing. `set_aside` has the text of
// each entry of `edited` that has ever been found damaged.
pub data Work {
  edited: Map<Sample, Project> = Map(),
  set_aside: List<RawJson> = [],
  // Some damage can't be traced to a recording, and nothing has been saved since it was found.
  has_new_stray: Bool = false,
}

pub Work is Json {
  is_saved = true
  skip has_new_stray
}

// The same text, with its entries unread. A sound one is a sample and its project: ["refund", {…}].
data Entries { edited: List<RawJson>, set_aside: List<RawJson> = [] }

Entries is Json

// The only names in a recording's work that some release didn't write.
const later_names: List<Text> = ["marks", "stet_version"]

// Returns none if the text can't be told apart into recordings.
pub fn read_work(text: Str) -> Work? {
  // Text that's just what this release would write can have no wrong name. It's nearly always so,
  // and is spared the check of each name, which would slow the opening of large work.
  if json.try_decode<Work>(text) is some(work) and json.encode(work) == text { return work }
  sort_out(try split(text))
}

// Whatever the text has beside its two lists becomes one more entry, which has no owner.
fn split(text: Str) -> Entries? {
  var parts = try json.try_decode<Map<Text, RawJson>>(text)
  var edited = try take_list(edit parts, "edited")
  set_aside = take_list(edit parts, "set_aside") else []
  if not parts.is_empty() { edited.push(json.encode_raw(parts)) }
  Entries { edited, set_aside }
}

fn take_list(edit parts: Map<Text, RawJson>, name: Str) -> List<RawJson>? {
  list = try json.try_decode<List<RawJson>>((try parts.get(name)).text())
  _ = parts.swap_remove(name)
  list
}

fn sort_out(entries: Entries) -> Work {
  // Whatever the other entries hold, a sound one is opened, and any other is kept.
  claim every entry in entries.edited {
    match read_entry(entry, entries.edited) {
      some((sample, project)) => result.edited.get(sample) == project
      none => result.set_aside.has(entry)
    }
  }

  claim every entry in entries.set_aside { result.set_aside.has(entry) }

  has_new_stray = entries.edited.any(entry => owner(entry) is none)
  var work = Work { set_aside: entries.set_aside, has_new_stray }
  for entry in entries.edited {
    match read_entry(entry, entries.edited) {
      some((sample, project)) => work.edited[sample] = project
      none => work.set_aside.push(entry)
    }
  }

  work
}

// An entry is read as a Work of its own, since only a saved type heeds the versions of its masks.
fn read_entry(entry: RawJson, all: [RawJson]) -> (Sample, Project)? {
  sample = try owner(entry)

  // If two entries are for one recording, there's no telling which is right.
  if all.count(other => owner(other) == sample) > 1 { return none }
  text = json.encode(Entries { edited: [entry] })
  alone = try json.try_decode<Work>(text)
  if not is_as_written(try Tree.read_json(text), try Tree.read_json(json.encode(alone))) {
    return none
  }

  (sample, try alone.edited.get(sample))
}

// The reader skips a name that it doesn't know, and gives a default for one that's missing or null.
// So what was found is compared with what this release would write for it.
fn is_as_written(found: Tree, written: Tree) -> Bool {
  match (found, written) {
    (:list(items), :list(wanted)) => {
      items.size == wanted.size and (every at, item in items { is_as_written(item, wanted[at]) })
    }
    (:object(members), :object(wanted)) => {
      wanted.names.all(name => members.names.has(name) or later_names.has(name))
        and (every at, name in members.names {
          written.get(name) is some(value) and is_as_written(members.values[at], value)
        })
    }
    else => found == written
  }
}

// The recording that an entry is for, or none if even that can't be read.
fn owner(entry: RawJson) -> Sample? {
  parts = try json.try_decode<List<RawJson>>(entry.text())
  json.try_decode<Sample>((try parts.first()).text())
}

pub fn Work.project(self, sample: Sample) -> Project { @edited.get(sample) else sample.project() }

pub fn Work.set(edit self, sample: Sample, take project: Project) {
  @edited[sample] = project
  @has_new_stray = false
}

// A recording counts as damaged until it's edited again. An entry with no owner could be that of
// any recording that has no work. If there's none such, they all have the warning, since some must.
pub fn Work.is_damaged(self, sample: Sample) -> Bool {
  if @edited.size == Sample.all.size { return @has_new_stray }
  not @edited.has(sample) and @set_aside.any(entry => (owner(entry) else sample) == sample)
}
