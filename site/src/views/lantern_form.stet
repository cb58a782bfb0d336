import calls
import widgets/dialog
import ../rules/lantern { Lantern }
import ../state/desk
import ../words/units
import ./forms { NumberField, SaveOrCancel }

// Edits a lantern's data sheet, or adds one if there's no `existing` lantern.
pub view LanternForm(existing: Lantern?, on.close) {
  fn save(entered: Lantern) {
    lantern = Lantern { ..entered, name: entered.name.trim() }
    old_name = existing?.name
    desk.change(it => it.save_lantern(lantern, replaces: old_name)) catch _ {
      fail calls.invalid("Another lantern has this name.", field: "name")
    }

    on.close()
  }

  title = if existing is some(lantern) { "Edit {lantern.name}" } else { "New lantern" }

  <dialog.AlertDialog aria-label="Lantern" on.close={on.close()}>
    // allow(unchecked-edit): There's one user, and Save should store the data sheet that she sees.
    <form on.submit={save(form)}>
      <h2>{title}</h2>
      <label>"Name" <input name="name" value={existing?.name}/></label>
      <label>"Description" <input name="description" value={existing?.description}/></label>
      <div class="fields">
        <NumberField label="Lumens" name="lumens" value={existing?.lumens}/>
        <NumberField label="Watts" name="watts" value={existing?.watts}/>
        <NumberField label="Price (£)" name="price" value={existing?.price}/>
        <NumberField label="Life (years)" name="life" value={existing?.life}/>
      </div>
      <div class="fields">
        <NumberField label="Reach along" name="reach_along" value={existing?.reach_along else 2.4}/>
        <NumberField
          label="Reach across"
          name="reach_across"
          value={existing?.reach_across else 1.4}
        />
        <NumberField
          label="Reach behind"
          name="reach_behind"
          value={existing?.reach_behind else 0.7}
        />
      </div>
      <p class="hint">{units.reach_explained}</p>
      <SaveOrCancel on.cancel={on.close()}/>
    </form>
  </dialog.AlertDialog>
}
