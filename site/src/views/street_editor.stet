// The screen on which a street and its columns are entered.
import ../state/desk
import ../words/streets
import ./column_plan { ColumnPlan }
import ./columns { AddColumns, ColumnTable }
import ./strip { Key }

pub view StreetEditor() {
  <div class="sheet">
    <header>
      <hgroup>
        <h2>{desk.street.name}</h2>
        <p>{streets.description(desk.street)}</p>
      </hgroup>
    </header>
    <Preview/>
    <div class="schedule" key={desk.street.name}>
      <div class="panel"><ColumnTable/></div>
      <AddColumns/>
    </div>
  </div>
}

// The plan starts with the leader, and doesn't switch lanterns if a moved column changes the lead.
view Preview() {
  var name = desk.appraisal.recommended()?.name else ""

  listing = desk.project.catalogue.get(desk.project.find_lantern(@name) else 0) else return

  <div class="row">
    <select aria-label="Lantern shown" value={listing.lantern.name} on.change={@name = value}>
      for other in desk.project.catalogue key other.lantern.name {
        <option value={other.lantern.name}>"Lit by {other.lantern.name}"</option>
      }
    </select>
    <p class="hint">
      "To correct a position, drag its column, use the arrow keys or type it below."
    </p>
  </div>
  <ColumnPlan lantern={listing.lantern}/>
  <Key minimum={desk.brief.minimum}/>
}
