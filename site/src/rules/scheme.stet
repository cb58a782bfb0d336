// A mixture of lanterns for one street, as it's saved. It only names them, so it follows their
// edits.
import json { Json }
import ./lantern { LanternName }
import ./street { Column, Street, StreetName }

pub data Swap { column: Column, lantern: LanternName }

// A column has the main lantern unless it's among the `others`.
pub data Scheme {
  street: StreetName,
  name: LanternName,
  is_ticked: Bool,
  main: LanternName,
  others: List<Swap>,
}

// Saved work has an older name for the tick.
pub Scheme is Json { is_ticked as "is_candidate" }

pub fn Scheme.new(street: StreetName, name: LanternName, main: LanternName) -> Scheme {
  Scheme { street, name, is_ticked: true, main, others: [] }
}

pub fn Scheme.is_called(self, street: Str, name: Str) -> Bool {
  @street == street and @name == name
}

pub fn Scheme.lantern_on(self, column: Column) -> read LanternName {
  index = @others.find_where(other => other.column == column) else return @main
  @others[index].lantern
}

// The main lantern counts even if no column has it, since a new column would.
pub fn Scheme.uses(self, lantern: Str) -> Bool {
  @main == lantern or @others.any(other => other.lantern == lantern)
}

// It names only that street's columns, and gives none of them two lanterns.
pub fn Scheme.fits(self, street: Street) -> Bool {
  @street == street.name
    and @others.all(other => street.columns.has(other.column))
    and every later in 0..@others.size {
      every earlier in 0..later { @others[earlier].column != @others[later].column }
    }
}

pub fn Scheme.with_column_moved(self, from: Column, to: Column) -> Scheme {
  others =
    @others.map(other => if other.column == from { Swap { ..other, column: to } } else { other })
  Scheme { ..self, others }
}

// Once a column has moved, the scheme fits the street as it now is, and no lantern has changed.
pub proof fn lanterns_move_with_their_columns(
  scheme: Scheme,
  before: Street,
  after: Street,
  from: Column,
  to: Column,
) {
  require scheme.fits(before)
    and after.name == before.name
    and after.columns.size == before.columns.size
  require to == from or not before.columns.has(to)
  require every i, was in before.columns {
    after.columns[i] == if was == from { to } else { was }
  }

  spec moved = scheme.with_column_moved(from, to)
  claim moved.fits(after)
  claim every i, was in before.columns {
    moved.lantern_on(after.columns[i]) == scheme.lantern_on(was)
  }
}

pub fn Scheme.without_column(self, column: Column) -> Scheme {
  claim result == Scheme { ..self, others: result.others }
  claim every other in result.others { other.column != column and @others.has(other) }
  claim every other: Column {
    other == column or result.lantern_on(other) == @lantern_on(other)
  }

  Scheme { ..self, others: @others.filter(other => other.column != column) }
}

pub proof fn a_scheme_fits_without_a_column(
  scheme: Scheme,
  before: Street,
  after: Street,
  gone: Column,
) {
  require scheme.fits(before) and after.name == before.name
  require every column in before.columns { column == gone or after.columns.has(column) }
  claim scheme.without_column(gone).fits(after)
}

pub fn Scheme.with_lantern_renamed(self, from: Str, to: LanternName) -> Scheme {
  others =
    @others.map(other => if other.lantern == from { Swap { ..other, lantern: to } } else { other })
  Scheme { ..self, main: if @main == from { to } else { @main }, others }
}
