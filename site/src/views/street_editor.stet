// The screen on which a street and its columns are entered.
import icons { Icon }
import widgets/dialog
import ../rules/street { Street }
import ../state/desk
import ../words/streets
import ./column_plan { ColumnPlan }
import ./columns { AddColumns, ColumnTable }
import ./forms { Form }
import ./street_form { StreetForm }
import ./strip { Key }

pub view StreetEditor() {
  var open_form: Form<Street> = :closed

  <div class="sheet">
    <header>
      <hgroup>
        <h2>{desk.street.name}</h2>
        <p>{streets.description(desk.street)}</p>
      </hgroup>
      <button on.click={@open_form = :editing(desk.street)}>
        <Icon name={icons.pencil}/>"Edit street"
      </button>
      <button on.click={@open_form = :adding}><Icon name={icons.plus}/>"Add a street"</button>
      <button disabled={desk.project.streets.size == 1} on.click={delete(desk.street.name)}>
        <Icon name={icons.trash_2}/>"Delete street"
      </button>
    </header>
    <Preview/>
    <div class="schedule" key={desk.street.name}>
      <div class="panel"><ColumnTable/></div>
      <AddColumns/>
    </div>
  </div>
  match @open_form {
    :closed => {}
    :adding => <StreetForm existing={none} on.close={@open_form = :closed}/>
    :editing(street) => <StreetForm existing={street} on.close={@open_form = :closed}/>
  }
}

action delete(name: Text) {
  skip if running

  if await dialog.confirm(
    "Delete {name} and its columns?",
    detail: if desk.schemes.is_empty() { "" } else { "Its schemes will be deleted too." },
    accept: "Delete",
    is_destructive: true,
  ) {
    desk.change(it => it.remove_street(name))
  }
}

// The plan starts with the leader, and doesn't switch lanterns if a moved column changes the lead.
view Preview() {
  var name = desk.appraisal.recommended()?.name else ""

  shown = desk.on_offer.first_where(it => it.name == @name) else desk.on_offer.first() else return

  <div class="row">
    <select aria-label="Lantern shown" value={shown.name} on.change={@name = value}>
      for other in desk.on_offer {
        <option value={other.name}>"Lit by {other.name}"</option>
      }
    </select>
    <p class="hint">
      "The left side is at the top. To move a column, drag it, use the arrow keys or type below."
    </p>
  </div>
  <ColumnPlan candidate={shown}/>
  <Key minimum={desk.brief.minimum} has_mixture={shown.is_mixed()}/>
}
