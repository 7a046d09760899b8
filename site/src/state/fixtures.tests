// Saved text for the tests to read, or to damage.
import json
import ../rules/project { Project }
import ../samples/samples { Sample }
import ./work { Work }

pub const first_release_work: Str = embed "first_release_work.json"

// The text that the page saves for one recording.
pub fn entry_for(sample: Sample, project: Project) -> Text {
  var work = Work {}
  work.edited[sample] = project
  json.parse(json.encode(work)).at("edited").item(0).raw().json()
}
