// The parts that every form in a dialog has.
import browser
import form_state

pub type Form<T> = closed | adding | editing(T)

pub const gone_message = "This has been renamed or deleted in another tab, so it can't be saved."

// Has the browser ask before it closes or reloads the page, until the task that calls this stops.
// The router has one too, but importing that holds the scroll position in place after a reload.
pub fn ask_before_leaving() { window.on_beforeunload(leaving => leaving.prevent_default()) }

pub view NumberField(label: Str, ...input) {
  // The box keeps a message about the field underneath it.
  <div><label>{label} <input inputmode="decimal" .../></label></div>
}

pub view SaveOrCancel(form_id: Str, on.cancel) {
  task guard_entries {
    run while form_state.is_dirty(form_id)

    ask_before_leaving()
  }

  <footer>
    <button type="button" on.click={on.cancel()}>"Cancel"</button>
    <button class="primary">"Save"</button>
  </footer>
}
