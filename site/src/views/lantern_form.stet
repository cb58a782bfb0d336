import calls
import widgets/dialog
import ../rules/catalogue { find_lantern }
import ../rules/lantern { Lantern }
import ../rules/project { Gone, NameOfScheme, NameTaken }
import ../state/desk
import ../words/units
import ./forms { NumberField, SaveOrCancel, gone_message }

// Edits a lantern's data sheet, or adds one if there's no `existing` lantern.
pub view LanternForm(existing: Lantern?, on.close) {
  fn save(entered: Lantern) {
    lantern = Lantern { ..entered, name: entered.name.trim() }
    old_name = existing?.name
    desk.change(it => it.save_lantern(lantern, replaces: old_name)) catch problem {
      match problem {
        NameTaken(_) => fail calls.invalid("Another lantern has this name.", field: "name")
        NameOfScheme(scheme) =>
          fail calls.invalid("A scheme on {scheme.street} has this name.", field: "name")
        Gone(_) => fail calls.invalid(gone_message)
      }
    }

    on.close()
  }

  // A field that she hasn't touched follows what's saved, so Save can't undo another tab's change.
  catalogue = desk.project.catalogue
  shown = if existing is some(lantern) and find_lantern(catalogue, lantern.name) is some(index) {
    some(catalogue[index].lantern)
  } else {
    existing
  }

  title = if existing is some(lantern) { "Edit {lantern.name}" } else { "New lantern" }

  <dialog.AlertDialog aria-label="Lantern" on.close={on.close()}>
    // allow(unchecked-edit): Only what she has typed can differ from what's saved.
    <form id="lantern-form" on.submit={save(form)}>
      <h2>{title}</h2>
      <label>"Name" <input name="name" value={shown?.name}/></label>
      <label>"Description" <input name="description" value={shown?.description}/></label>
      <div class="fields">
        <NumberField label="Lumens" name="lumens" value={shown?.lumens}/>
        <NumberField label="Watts" name="watts" value={shown?.watts}/>
        <NumberField label="Price (£)" name="price" value={shown?.price}/>
        <NumberField label="Life (years)" name="life" value={shown?.life}/>
      </div>
      <div class="fields">
        <NumberField label="Reach along" name="reach_along" value={shown?.reach_along else 2.4}/>
        <NumberField label="Reach across" name="reach_across" value={shown?.reach_across else 1.4}/>
        <NumberField label="Reach behind" name="reach_behind" value={shown?.reach_behind else 0.7}/>
      </div>
      <p class="hint">{units.reach_explained}</p>
      <SaveOrCancel form_id="lantern-form" on.cancel={on.close()}/>
    </form>
  </dialog.AlertDialog>
}
