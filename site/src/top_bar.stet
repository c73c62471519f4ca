// The page's name, the survey's, and the commands for the survey as a whole.
import icons { Icon }
import uploads
import widgets/menus
import ./commands
import ./desk
import ./edits
import ./files
import ./samples { Sample }
import ./text_field { TextField }

pub view TopBar() {
  <header class="top">
    <h1><Icon name={icons.waves}/>"Contours and Creeping Water"</h1>
    <TextField
      class="title"
      aria-label="Name of this survey"
      maxlength="60"
      text={desk.survey.title}
      on.enter={edits.retitle(value)}
    />
    <menus.Menu class="ghost">
      view label() { "New" }
      for sample in Sample.all {
        <menus.MenuItem on.click={files.start_from(sample)}>{sample.label}</menus.MenuItem>
      }
    </menus.Menu>
    <uploads.FileButton
      class="ghost"
      accept=".json,.csv,.txt"
      multiple={false}
      data-tip="A saved survey, or a CSV of spots with the columns east, north, height and perhaps wall"
      on.files={for file in value { files.open(file) }}
    >
      "Open"
    </uploads.FileButton>
    <menus.Menu class="ghost">
      view label() { "Save" }
      <menus.MenuItem on.click={files.save_survey()}>"The survey, to open later"</menus.MenuItem>
      <menus.MenuItem on.click={files.save_report()}>"The houses' levels, as CSV"</menus.MenuItem>
    </menus.Menu>
    <CommandButton command={:undo} label="Undo" is_enabled={desk.can_undo}>
      <Icon name={icons.undo_2}/>
    </CommandButton>
    <CommandButton command={:redo} label="Redo" is_enabled={desk.can_redo}>
      <Icon name={icons.redo_2}/>
    </CommandButton>
    <CommandButton command={:help} label="How it works">
      <Icon name={icons.circle_question_mark}/>
    </CommandButton>
  </header>
}

view CommandButton(
  command: commands.Action,
  label: Str,
  is_enabled: Bool = true,
  children: view(),
) {
  <button
    class="ghost icon"
    aria-label={label}
    data-tip="{label}"
    disabled={not is_enabled}
    on.click={commands.run(command)}
  >
    children()
  </button>
}
