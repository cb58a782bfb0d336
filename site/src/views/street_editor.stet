// The screen on which a street and its columns are entered.
import ../state/desk
import ../words/streets
import ./columns { AddColumns, ColumnTable }

pub view StreetEditor() {
  <div class="sheet">
    <header>
      <hgroup>
        <h2>{desk.street.name}</h2>
        <p>{streets.description(desk.street)}</p>
      </hgroup>
    </header>
    <div class="schedule" key={desk.street.name}>
      <div class="panel"><ColumnTable/></div>
      <AddColumns/>
    </div>
  </div>
}
