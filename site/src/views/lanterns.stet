// The catalogue of lanterns, from which the candidates are picked.
import extra/data_table { Query, column }
import ../rules/project { Listing }
import ../state/desk
import ../words/units

pub view Lanterns() {
  live columns = [
    column("lantern.name", "Candidate"),
    column("lantern.description", "Description", sortable: false, cell_class: "wrap"),
    column("lantern.lumens", "Lumens"),
    column("lantern.watts", "Watts"),
    column("lantern.price", "Price"),
    column("lantern.life", "Life (years)"),
    column("lantern.reach_along", "Reach along"),
    column("lantern.reach_across", "Across"),
    column("lantern.reach_behind", "Behind"),
  ]

  // The whole catalogue is on one page.
  var query = Query { page_size: 100_000 }
  live table = data_table.table(
    desk.project.catalogue,
    it => it.lantern.name,
    @columns,
    @query,
    on.query: @query = value,
  )

  <div class="sheet">
    <header>
      <hgroup>
        <h2>"Lanterns"</h2>
        <p>
          "Tick the ones to compare. Each is scored by itself, so this never changes another's score."
        </p>
      </hgroup>
    </header>
    <data_table.Table
      table={@table}
      label="Lanterns"
      empty="There are no lanterns yet."
      class="panel"
    >
      view cell(listing, field) {
        match field {
          "lantern.name" => <CandidateBox listing={listing}/>
          "lantern.lumens" => "{listing.lantern.lumens.with_commas()}"
          "lantern.price" => "{units.pounds(listing.lantern.price)}"
          else => "{@table.cell_text(listing, field)}"
        }
      }
    </data_table.Table>
    <p class="hint">"The sample lanterns are fictional. {units.reach_explained}"</p>
  </div>
}

pub view CandidateBox(listing: Listing) {
  name = listing.lantern.name

  <label class="candidate">
    <input
      type="checkbox"
      aria-label="Compare {name}"
      checked={listing.is_candidate}
      on.change={desk.change(it => it.set_candidate(name, checked))}
    />
    {name}
  </label>
}
