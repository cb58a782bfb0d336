// The chosen street's schemes.
import fields
import icons { Icon }
import extra/data_table { Query, column }
import widgets/dialog
import ../rules/catalogue { look_up }
import ../rules/scheme { Scheme }
import ../state/desk
import ../words/schemes { what_goes_where }
import ./forms { Form }
import ./row_actions { RowActions }
import ./scheme_form { SchemeForm }
import ./tick_boxes { SchemeBox }

data Row { scheme: Scheme, mixture: Text }

Row is fields.Fields

pub view SchemeList() {
  var open_form: Form<Scheme> = :closed
  live columns = [
    column("scheme.name", "Candidate", sortable: false, cell_class: "wrap"),
    column("mixture", "What goes where", sortable: false, cell_class: "wrap"),
    data_table.actions_column("Actions", width: 96),
  ]

  live rows = desk.schemes.map(scheme => {
    catalogue = desk.project.catalogue
    Row { scheme, mixture: what_goes_where(look_up(scheme, catalogue), desk.street, catalogue) }
  })

  live table = data_table.table(@rows, row => row.scheme.name, @columns, Query {
    page_size: max(@rows.size, 1),
  })

  <section class="sheet schemes">
    <header>
      <hgroup>
        <h2>"Schemes for {desk.street.name}"</h2>
        <p>"A scheme has a main lantern, and others on the columns that you choose."</p>
      </hgroup>
      <button disabled={desk.project.catalogue.is_empty()} on.click={@open_form = :adding}>
        <Icon name={icons.plus}/>"Add a scheme"
      </button>
    </header>
    <div class="panel">
      <data_table.Table table={@table} label="Schemes" empty="This street has no schemes yet.">
        view cell(row, field) {
          match field {
            "scheme.name" => <SchemeBox scheme={row.scheme}/>
            "mixture" => <span class="mixture">{row.mixture}</span>
            else => <RowActions
              name={row.scheme.name}
              on.open={@open_form = :editing(row.scheme)}
              on.delete={delete(row.scheme)}
            />
          }
        }
      </data_table.Table>
    </div>
  </section>
  match @open_form {
    :closed => {}
    :adding => <SchemeForm existing={none} on.close={@open_form = :closed}/>
    :editing(scheme) => <SchemeForm existing={scheme} on.close={@open_form = :closed}/>
  }
}

action delete(scheme: Scheme) {
  skip if running

  if await dialog.confirm("Delete {scheme.name}?", accept: "Delete", is_destructive: true) {
    desk.change(it => it.remove_scheme(scheme.street, scheme.name))
  }
}
