// Which lantern goes on each of a street's columns. A saved scheme has the lanterns' names, and a
// candidate has their data, so `L` is one or the other.
import ./street { Column }

pub data Fitting<L> { column: Column, lantern: L }

// A column has the main lantern unless it's among the `others`.
pub data Allocation<L> { main: L, others: List<Fitting<L>> }

pub fn Allocation.on(self, column: Column) -> read L {
  index = @others.find_where(other => other.column == column) else return @main
  @others[index].lantern
}

pub fn Allocation.put<L: Equal + Copy + Owned>(edit self, lantern: L, column: Column) {
  claim @main == old @main
  claim every other: Column {
    @on(other) == if other == column { lantern } else { (old self).on(other) }
  }

  if @others.find_where(other => other.column == column) is some(index) {
    @others[index].lantern = lantern
  } else {
    @others.push(Fitting { column, lantern })
  }
}

pub fn Allocation.with_column_moved<L: Copy>(self, from: Column, to: Column) -> Allocation<L> {
  others =
    @others.map(other => if other.column == from { Fitting { ..other, column: to } } else { other })
  Allocation { ..self, others }
}
