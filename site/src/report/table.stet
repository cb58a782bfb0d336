import fields
import extra/data_table { Query }

data Row { cells: List<Text> }

Row is fields.Fields

// A table of text that can't be rearranged. Each row's first cell names it, and its last `figures`
// cells are aligned as numbers.
pub view Table(label: Str, headings: List<Text>, rows: List<List<Text>>, figures: Int = 0) {
  live columns = List.filled_by(headings.size, i => {
    is_figure = i >= headings.size - figures
    data_table.column("{i}", headings[i], numeric: is_figure, cell_class: "wrap", has_data: false)
  })

  live records = rows.map(cells => Row { cells })
  live table = data_table.table(@records, row => row.cells[0], @columns, Query {
    page_size: max(rows.size, 1),
  })

  <data_table.Table table={@table} label={label} cards={false}>
    view cell(row, field) {
      index = field.to_int() else return
      <span>"{row.cells[index]}"</span>
    }
  </data_table.Table>
}
