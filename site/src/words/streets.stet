// Sentences about a street and its columns.
import ../rules/street { ListMistake, Refusal, Side, Street, max_columns }
import ./lists { listed }
import ./units { metres }

pub fn description(street: Street) -> Text {
  layout = street.layout
  "{street.name} is {layout.length} m long. The road is {metres(layout.road)} wide, "
    + "with {metres(layout.pavement)} pavements and "
    + (if layout.garden == 0 { "no" } else { metres(layout.garden) })
    + " front gardens. {spacing(street)}"
}

fn spacing(street: Street) -> Text {
  if street.columns.is_empty() { return "It has no columns yet." }
  count = street.columns.size.with_noun("column", "columns")
  columns = "It has {count}, {metres(street.layout.column_height)} high"
  gaps = street.gaps()
  (some(least), some(most)) = (gaps.min(), gaps.max()) else return "{columns}."
  if least == most { return "{columns} and {metres(least)} apart." }
  "{columns} and from {metres(least)} to {metres(most)} apart."
}

pub fn explain(refusal: Refusal) -> Text {
  match refusal {
    :outside(column) => "A column at {metres(column.position)} would be outside the street."
    :occupied(column) =>
      "That would put two columns on the {column.side.name} at {metres(column.position)}."
    :missing => "That column has been moved or removed."
    :too_many => "A street can have up to {max_columns} columns."
  }
}

pub table how_to_mend(mistake: ListMistake) -> Str {
  :not_metres    => "Enter metres to one decimal place, such as 12, 47.5, 80."
  :decimal_comma => "Write a decimal with a point, as in 12.5, or put a space after the comma."
}

pub fn positions(street: Street, side: Side) -> Text {
  places = street.in_order().filter(it => it.side == side).map(it => metres(it.position))
  if places.is_empty() { return "There are no columns on the {side.name}." }
  subject = if places.size == 1 { "a column stands" } else { "columns stand" }
  "On the {side.name}, {subject} at {listed(places)}."
}
