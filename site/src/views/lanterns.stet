// The catalogue of lanterns, from which the candidates are picked.
import icons { Icon }
import extra/data_table { Query, column }
import widgets/dialog
import widgets/toasts
import ../rules/lantern { Lantern }
import ../state/desk
import ../words/schemes
import ../words/units
import ./forms { Form }
import ./lantern_form { LanternForm }
import ./row_actions { RowActions }
import ./tick_boxes { LanternBox }

pub view Lanterns() {
  var open_form: Form<Lantern> = :closed
  live columns = [
    column("lantern.name", "Candidate", cell_class: "wrap"),
    column("lantern.description", "Description", sortable: false, cell_class: "wrap"),
    column("lantern.lumens", "Lumens"),
    column("lantern.watts", "Watts"),
    column("lantern.price", "Price"),
    column("lantern.life", "Life (years)"),
    column("lantern.reach_along", "Reach along"),
    column("lantern.reach_across", "Across"),
    column("lantern.reach_behind", "Behind"),
    data_table.actions_column("Actions", width: 96),
  ]

  // The whole catalogue is on one page.
  var query = Query { page_size: 100_000 }
  live table = data_table.table(
    desk.project.catalogue,
    it => it.lantern.name,
    @columns,
    @query,
    on.query: @query = value,
  )

  <div class="sheet">
    <header>
      <hgroup>
        <h2>"Lanterns"</h2>
        <p>
          "Tick the ones to compare. Each is scored by itself, so this never changes another's score."
        </p>
      </hgroup>
      <button class="primary" on.click={@open_form = :adding}>
        <Icon name={icons.plus}/>"Add a lantern"
      </button>
    </header>
    <div class="panel">
      <data_table.Table table={@table} label="Lanterns" empty="There are no lanterns yet.">
        view cell(listing, field) {
          match field {
            "lantern.name" => <LanternBox listing={listing}/>
            "lantern.lumens" => "{listing.lantern.lumens.with_commas()}"
            "lantern.price" => "{units.pounds(listing.lantern.price)}"
            "actions" => <RowActions
              name={listing.lantern.name}
              on.open={@open_form = :editing(listing.lantern)}
              on.delete={delete(listing.lantern.name)}
            />
            else => "{@table.cell_text(listing, field)}"
          }
        }
      </data_table.Table>
    </div>
    <p class="hint">"The sample lanterns are fictional. {units.reach_explained}"</p>
  </div>
  match @open_form {
    :closed => {}
    :adding => <LanternForm existing={none} on.close={@open_form = :closed}/>
    :editing(lantern) => <LanternForm existing={lantern} on.close={@open_form = :closed}/>
  }
}

action delete(name: Text) {
  skip if running

  {
    desk.project.check_unused(name)
    if await dialog.confirm("Delete {name}?", accept: "Delete", is_destructive: true) {
      desk.change(it => it.remove_lantern(name))
    }
  } catch refusal {
    toasts.show(schemes.cant_delete(name, refusal), kind: :error)
  }
}
