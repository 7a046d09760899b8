// The bar along the top of the page.
import icons { Icon }
import widgets/dialog
import widgets/menus
import ../samples/samples { Sample }
import ../state/editor
import ../state/edits
import ../state/keys
import ../state/selection
import ./controls { IconButton }
import ./export_dialog { ExportDialog }
import ./help_dialog { HelpDialog }

pub view Header() {
  var is_exporting = false

  <header>
    <h1><span class="long">"Screen Recording "</span><mark>"Cover Ups"</mark></h1>
    <RecordingMenu/>
    <div class="tools">
      <IconButton
        icon={icons.undo_2}
        label="Undo"
        disabled={not edits.can_undo}
        on.click={edits.undo_step()}
      />
      <IconButton
        icon={icons.redo_2}
        label="Redo"
        disabled={not edits.can_redo}
        on.click={edits.redo_step()}
      />
      <IconButton icon={icons.circle_question_mark} label="Help" on.click={keys.show_help(true)}/>
      <button class="primary" on.click={@is_exporting = true}>
        <Icon name={icons.download}/>"Export"
      </button>
    </div>
  </header>
  if keys.shows_help { <HelpDialog on.close={keys.show_help(false)}/> }
  if @is_exporting { <ExportDialog on.close={@is_exporting = false}/> }
}

action ask_to_start_over() {
  skip if running

  is_confirmed = await dialog.confirm(
    "Start “{edits.sample.title}” over?",
    detail: "All your edits to this recording will go.",
    accept: "Start over",
    is_destructive: true,
  )
  if is_confirmed { edits.start_over() }
}

view RecordingMenu() {
  <menus.Menu class="chooser" aria-label="Choose a recording">
    view label() {
      {editor.recording.title} <Icon name={icons.chevron_down}/>
    }
    for sample in Sample.all {
      <menus.RadioItem
        aria-label={sample.title}
        checked={sample == edits.sample}
        on.click={selection.open_sample(sample)}
      >
        <span class="sample">{sample.title}<small class="muted">{sample.summary}</small></span>
      </menus.RadioItem>
    }
    <hr/>
    <menus.MenuItem on.click={ask_to_start_over()}>"Start this recording over"</menus.MenuItem>
  </menus.Menu>
}
