// The parts that every form in a dialog has.

pub type Form<T> = closed | adding | editing(T)

pub const gone_message = "This has been renamed or deleted in another tab, so it can't be saved."

pub view NumberField(label: Str, ...input) {
  // The box keeps a message about the field underneath it.
  <div><label>{label} <input inputmode="decimal" .../></label></div>
}

pub view SaveOrCancel(on.cancel) {
  <footer>
    <button type="button" on.click={on.cancel()}>"Cancel"</button>
    <button class="primary">"Save"</button>
  </footer>
}
