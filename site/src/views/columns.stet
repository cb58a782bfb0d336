// The schedule of a street's columns, and the form that adds to it.
import calls
import fields
import icons { Icon }
import extra/data_table { Query }
import widgets/toasts
import ../rules/street { Column, Metres, Side, Street, max_columns, read_positions }
import ../state/desk
import ../words/streets
import ../words/units
import ./forms { ask_before_leaving }

// `entry` is the column's place in the order of entry, by which its row keeps the focus as it
// moves.
data Row { entry: Int, number: Int, column: Column, gap: Metres? }

Row is fields.Fields

fn rows(street: Street) -> List<Row> {
  gaps = street.gaps()
  street.in_order().filter_map(column => {
    number = street.number_of(column)
    Row { entry: try street.columns.find(column), number, column, gap: gaps.get(number - 1) }
  })
}

pub fn move_column(from: Column, to: Column) {
  desk.change(it => it.move_column(from, to)) catch refusal {
    toasts.show(streets.explain(refusal), kind: :error)
  }
}

fn remove_column(column: Column) { desk.change(it => it.remove_column(column)) }

pub view ColumnTable() {
  live headings = [
    data_table.column("number", "Column", sortable: false, width: 90),
    data_table.column("column.position", "Position (m)", sortable: false),
    data_table.column("column.side", "Side", sortable: false),
    data_table.column("gap", "Gap to the next", sortable: false),
    data_table.actions_column("Remove"),
  ]

  live table = data_table.table(rows(desk.street), row => "{row.entry}", @headings, Query {
    page_size: max_columns,
  })

  <data_table.Table table={@table} label="Columns" empty="Enter the first columns' positions.">
    view cell(row, field) { <Cell row={row} field={field}/> }
  </data_table.Table>
}

view Cell(row: Row, field: Text) {
  column = row.column

  match field {
    "number" => <b>"{row.number}"</b>
    "gap" => <span class="gap">{row.gap.map(units.metres) else "–"}</span>
    "column.position" => <input
      inputmode="decimal"
      aria-label="Position of column {row.number}"
      value={column.position}
      on.change={move_column(column, Column { ..column, position: value })}
    />
    "column.side" => <select
      aria-label="Side of column {row.number}"
      value={column.side}
      on.change={move_column(column, Column { ..column, side: value })}
    >
      for side in Side.all { <option value={side.name}>{side.label}</option> }
    </select>
    // The next row slides under the pointer, so the second click of a double click is ignored.
    else => <button
      class="ghost icon small"
      aria-label="Remove column {row.number}"
      on.click={if event.click_count < 2 { remove_column(column) }}
    >
      <Icon name={icons.trash_2}/>
    </button>
  }
}

// Either all the columns are added, or none is.
fn add_columns(positions: Text, side: Side) {
  distances = read_positions(positions) catch mistake {
    fail calls.invalid(streets.how_to_mend(mistake), field: "positions")
  }

  columns = distances.map(position => Column { position, side })
  desk.change(it => it.add_columns(columns)) catch refusal {
    fail calls.invalid(streets.explain(refusal), field: "positions")
  }
}

// These are outside the view, so that they outlast a look at another section or street.
var typed_positions = ""
var typed_side = Side.left

task guard_positions {
  run while not @typed_positions.is_blank()

  ask_before_leaving()
}

pub view AddColumns() {
  <form
    class="panel"
    on.submit={
      add_columns(form)
      @typed_positions = ""
    }
  >
    <h3>"Add columns"</h3>
    <p class="hint">
      "Measure from the start of the street. Left and right are as seen from there."
    </p>
    <label>
      "Positions (m)"
      <input
        name="positions"
        value={edit @typed_positions}
        placeholder="12, 47.5, 80"
        autocomplete="off"
      />
    </label>
    <label>
      "Side of the road"
      <select name="side" value={edit @typed_side}>
        for side in Side.all { <option value={side.name}>{side.label}</option> }
      </select>
    </label>
    <button class="primary">"Add"</button>
  </form>
}
