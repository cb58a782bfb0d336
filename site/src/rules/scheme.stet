// A choice of lanterns for one street, as it's saved. It only names them, so it follows their
// edits.
import format { Flat }
import json { Json }
import ./allocation { Allocation, Fitting }
import ./lantern { LanternName }
import ./street { Column, Street, StreetName }

pub data Scheme {
  street: StreetName,
  name: LanternName,
  is_ticked: Bool,
  // Saved work has the allocation's fields as the scheme's own, which is all that Flat is for.
  flat_lanterns: Flat<Allocation<LanternName>>,
}

// Saved work has an older name for the tick.
pub Scheme is Json { is_ticked as "is_candidate" }

pub fn Scheme.new(street: StreetName, name: LanternName, main: LanternName) -> Scheme {
  Scheme { street, name, is_ticked: true, flat_lanterns: Flat(Allocation { main, others: [] }) }
}

pub fn Scheme.lanterns(self) -> read Allocation<LanternName> { @flat_lanterns.value }

pub fn Scheme.with_lanterns(self, lanterns: Allocation<LanternName>) -> Scheme {
  Scheme { ..self, flat_lanterns: Flat(lanterns) }
}

// Only the lanterns on the columns may differ. The main one, the name and the rest are the same.
pub spec fn differ_only_in_others(before: Scheme, after: Scheme) -> Bool {
  after == Scheme { ..before, flat_lanterns: after.flat_lanterns }
    and after.lanterns().main == before.lanterns().main
}

pub fn Scheme.is_called(self, street: Str, name: Str) -> Bool {
  @street == street and @name == name
}

// The main lantern counts even if no column has it, since a new column would.
pub fn Scheme.uses(self, lantern: Str) -> Bool {
  @lanterns().main == lantern or @lanterns().others.any(other => other.lantern == lantern)
}

// It names only that street's columns, and gives none of them two lanterns.
pub fn Scheme.fits(self, street: Street) -> Bool {
  others = @lanterns().others
  @street == street.name
    and others.all(other => street.columns.has(other.column))
    and every later in 0..others.size {
      every earlier in 0..later { others[earlier].column != others[later].column }
    }
}

pub fn Scheme.with_column_moved(self, from: Column, to: Column) -> Scheme {
  @with_lanterns(@lanterns().with_column_moved(from, to))
}

// Once a column has moved, the scheme fits the street as it now is, and no lantern has changed.
pub proof fn lanterns_move_with_their_columns(
  scheme: Scheme,
  before: Street,
  after: Street,
  from: Column,
  to: Column,
) {
  require scheme.fits(before)
    and after.name == before.name
    and after.columns.size == before.columns.size
  require to == from or not before.columns.has(to)
  require every i, was in before.columns {
    after.columns[i] == if was == from { to } else { was }
  }

  spec moved = scheme.with_column_moved(from, to)
  claim moved.fits(after)
  claim every i, was in before.columns {
    moved.lanterns().on(after.columns[i]) == scheme.lanterns().on(was)
  }
}

pub fn Scheme.without_column(self, column: Column) -> Scheme {
  claim differ_only_in_others(self, result)
  claim every other in result.lanterns().others {
    other.column != column and @lanterns().others.has(other)
  }

  claim every other: Column {
    other == column or result.lanterns().on(other) == @lanterns().on(other)
  }

  others = @lanterns().others.filter(other => other.column != column)
  @with_lanterns(Allocation { ..@lanterns(), others })
}

pub proof fn a_scheme_fits_without_a_column(
  scheme: Scheme,
  before: Street,
  after: Street,
  gone: Column,
) {
  require scheme.fits(before) and after.name == before.name
  require every column in before.columns { column == gone or after.columns.has(column) }
  claim scheme.without_column(gone).fits(after)
}

pub fn Scheme.with_lantern_renamed(self, from: Str, to: LanternName) -> Scheme {
  Allocation { main, others } = @lanterns()
  @with_lanterns(Allocation {
    main: if main == from { to } else { main },
    others: others.map(it => if it.lantern == from { Fitting { ..it, lantern: to } } else { it }),
  })
}
