// The verdict, and the panels under it.
import icons { Icon }
import widgets/tabs
import ../state/editor
import ../state/edits
import ../state/selection { Panel }
import ./leaks_panel { LeaksPanel }
import ./masks_panel { MasksPanel }
import ./recording_panel { RecordingPanel }

pub view Sidebar() {
  <aside>
    if edits.has_damaged_work {
      <p class="alert warning unreadable" role="alert">
        "Your saved work can't be read, so this isn't how you left it. "
        "If a newer version of this page saved it, reload. Your next edit sets it aside."
      </p>
    }
    <Verdict/>
    <tabs.Tabs
      id="panels"
      class="tabs"
      aria-label="Panels"
      items={Panel.all}
      selected={selection.panel}
      on.select={selection.show_panel(value)}
    >
      view label(panel) { {panel.title} }
    </tabs.Tabs>
    <tabs.Panel id="panels" class="panel">
      match selection.panel {
        :leaks => <LeaksPanel/>
        :masks => <MasksPanel/>
        :recording => <RecordingPanel/>
      }
    </tabs.Panel>
  </aside>
}

view Verdict() {
  fields = editor.verdicts.size
  safe = editor.verdicts.count(verdict => verdict.is_safe())
  frames = editor.recording.frames
  is_safe = fields > 0 and safe == fields

  <div class="verdict" class.safe={is_safe} class.leaking={safe < fields} role="status">
    <Icon name={if is_safe { icons.shield_check } else { icons.shield_alert }}/>
    <div>
      <h2>
        if fields == 0 {
          "No private fields"
        } else if is_safe {
          "Every private field is safe"
        } else {
          {editor.leaks.size.with_noun("leak", "leaks")}
        }
      </h2>
      <p>
        "{safe} of {fields.with_noun("field", "fields")} safe on "
        if frames == 1 { "the only frame" } else { "all {frames} frames" }
      </p>
    </div>
  </div>
}
