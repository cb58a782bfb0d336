// Undo, redo, and keeping the project in a file.
import browser
import icons { Icon }
import json
import uploads
import widgets/dialog
import widgets/toasts
import ../rules/project { Project }
import ../rules/samples { sample_project }
import ../state/desk

pub view Tools() {
  <div class="tools">
    <Tool label="Undo" disabled={not desk.can_undo} on.click={desk.undo()}>
      <Icon name={icons.undo_2}/>
    </Tool>
    <Tool label="Redo" disabled={not desk.can_redo} on.click={desk.redo()}>
      <Icon name={icons.redo_2}/>
    </Tool>
    <Tool label="Save to a file" on.click={save_file()}><Icon name={icons.download}/></Tool>
    <uploads.FileButton
      class="ghost icon"
      aria-label="Open a saved file"
      data-tip="Open a saved file"
      accept=".json"
      multiple={false}
      on.files={for file in value { open_file(file) }}
    >
      <Icon name={icons.folder_open}/>
    </uploads.FileButton>
    <Tool label="Start again" on.click={start_again()}><Icon name={icons.eraser}/></Tool>
  </div>
}

view Tool(label: Literal, children: view(), ...button) {
  <button class="ghost icon" aria-label={label} data-tip={label} ...>children()</button>
}

fn save_file() {
  Files.download(File([json.encode(desk.project)], "lantern-appraisal.json"))
}

action open_file(file: File) {
  queue if running

  text = await Files.read_text(file)
  opened = Project.from_file(text else "") else {
    toasts.show("That file isn't a saved appraisal, so nothing has changed.", kind: :error)
    return
  }

  if opened == desk.project {
    toasts.show("That file has just what's here already.")
  } else if await confirm_replacing("Open this file?", "the file's") {
    desk.replace_all(opened)
    toasts.show("The file is open. Undo brings back what was here before.")
  }
}

action start_again() {
  skip if running

  if await confirm_replacing("Start again?", "the samples") { desk.replace_all(sample_project()) }
}

fn confirm_replacing(question: Str, replacement: Str) -> Bool {
  detail = "Your streets, lanterns and weights will be replaced by {replacement}."
  await dialog.confirm(question, detail: detail, accept: "Replace them", is_destructive: true)
}
