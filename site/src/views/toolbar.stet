import browser
import icons { Icon }
import json
import uploads
import widgets/menus
import widgets/toasts
import ../shelter/shelter { Shelter }
import ../state
import ./questions

// The fullest shelter takes a few dozen kilobytes, so anything larger was picked by mistake.
const max_file_bytes = 1_000_000

// Nobody adds this many rows by hand. A file with an id near the top of an Int could take no more.
const max_next_id = 1_000_000_000_000

pub view Toolbar() {
  <div class="toolbar screen-only">
    <button
      class="ghost"
      aria-label="Undo"
      disabled={not state.can_undo}
      on.click={state.go_back()}
    >
      <Icon name={icons.undo_2}/><span class="wide-only">"Undo"</span>
    </button>
    <button
      class="ghost icon"
      aria-label="Redo"
      data-tip="Redo"
      disabled={not state.can_redo}
      on.click={state.go_forward()}
    >
      <Icon name={icons.redo_2}/>
    </button>
    <uploads.FileButton
      class="ghost"
      aria-label="Open a file"
      accept=".json,application/json"
      multiple={false}
      on.files={for file in value { open_file(file) }}
    >
      <Icon name={icons.folder_open}/><span class="wide-only">"Open"</span>
    </uploads.FileButton>
    <menus.Menu class="ghost icon" aria-label="More">
      view label() { <Icon name={icons.ellipsis}/> }
      <menus.MenuItem on.click={save_file()}>
        <Icon name={icons.download}/>"Save a file for the next shift"
      </menus.MenuItem>
      <menus.MenuItem on.click={Window.print()}>
        <Icon name={icons.printer}/>"Print the plan"
      </menus.MenuItem>
      <menus.MenuItem on.click={questions.start_empty()}>
        <Icon name={icons.file}/>"Start from nothing"
      </menus.MenuItem>
      <menus.MenuItem on.click={questions.show_example()}>
        <Icon name={icons.wheat}/>"Go back to the example"
      </menus.MenuItem>
    </menus.Menu>
  </div>
}

fn save_file() {
  Files.download(File([json.encode(state.shelter)], "feed-{state.shelter.counted_on}.json"))
}

action open_file(file: File) {
  queue if running

  text = if Files.size(file) <= max_file_bytes { await Files.read_text(file) } else { none }
  if json.try_decode<Shelter>(text else "") is some(shelter) and shelter.next_id <= max_next_id {
    if not await questions.replace_with(shelter, "Replace") { return }
    toasts.show("The file is open. Undo brings back what was here.", kind: :success)
  } else {
    toasts.show("That isn't a file that this page saved, so nothing has changed.", kind: :error)
  }
}
