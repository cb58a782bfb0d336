import calls
import widgets/dialog
import ../rules/project { Gone, NameTaken }
import ../rules/street { Layout, Refusal, Street, StreetName }
import ../state/desk
import ../words/streets
import ./forms { NumberField, SaveOrCancel, gone_message }

const typical = Layout { length: 150, road: 6, pavement: 2, garden: 4, column_height: 6 }

// Edits a street's name and dimensions, or adds one if there's no `existing` street.
pub view StreetForm(existing: Street?, on.close) {
  fn save(name: StreetName, layout: Layout) {
    old_name = existing?.name
    desk.change(it => it.save_street(name.trim(), layout, replaces: old_name)) catch problem {
      match problem {
        NameTaken(_) => fail calls.invalid("Another street has this name.", field: "name")
        Gone(_) => fail calls.invalid(gone_message)
        Refusal(refusal) => fail calls.invalid(streets.explain(refusal), field: "length")
      }
    }

    on.close()
  }

  // A field that she hasn't touched follows what's saved, so Save can't undo another tab's change.
  saved = desk.project.streets.first_where(it => existing?.name == it.name)?.layout
  shown = saved else existing?.layout else typical

  <dialog.AlertDialog aria-label="Street details" on.close={on.close()}>
    // allow(unchecked-edit): Only what she has typed can differ from what's saved.
    <form id="street-form" on.submit={save(form)}>
      <h2>
        if existing is some(street) { "Edit {street.name}" } else { "New street" }
      </h2>
      <label>"Name" <input name="name" value={existing?.name}/></label>
      <div class="fields">
        <NumberField label="Length (m)" name="length" value={shown.length}/>
        <NumberField label="Column height (m)" name="column_height" value={shown.column_height}/>
      </div>
      <div class="fields">
        <NumberField label="Road width (m)" name="road" value={shown.road}/>
        <NumberField label="Pavements (m)" name="pavement" value={shown.pavement}/>
        <NumberField label="Front gardens (m)" name="garden" value={shown.garden}/>
      </div>
      <SaveOrCancel form_id="street-form" on.cancel={on.close()}/>
    </form>
  </dialog.AlertDialog>
}
