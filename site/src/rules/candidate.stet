// What an option would put on each of a street's columns.
import ./lantern { Lantern }
import ./street { Column, Street }

pub data Fitting { column: Column, lantern: Lantern }

// A lantern by itself, or a scheme with its lanterns' data. A column has the main lantern unless
// it's among the `others`.
pub data Candidate { key name: Text, is_scheme: Bool, main: Lantern, others: List<Fitting> }

pub fn Candidate.of(lantern: Lantern) -> Candidate {
  claim result.name == lantern.name and not result.is_scheme
  claim every column: Column { result.lantern_on(column) == lantern }

  Candidate { name: lantern.name, is_scheme: false, main: lantern, others: [] }
}

pub fn Candidate.lantern_on(self, column: Column) -> read Lantern {
  index = @others.find_where(other => other.column == column) else return @main
  @others[index].lantern
}

pub fn Candidate.put(edit self, lantern: Lantern, column: Column) {
  claim @name == old @name and @is_scheme == old @is_scheme and @main == old @main
  claim every other: Column {
    @lantern_on(other) == if other == column { lantern } else { (old self).lantern_on(other) }
  }

  if @others.find_where(other => other.column == column) is some(index) {
    @others[index].lantern = lantern
  } else {
    @others.push(Fitting { column, lantern })
  }
}

// One lantern for each column.
pub fn Candidate.lanterns_in(self, street: Street) -> List<Lantern> {
  street.columns.map(column => @lantern_on(column))
}

pub fn Candidate.has_main_on(self, column: Column) -> Bool {
  @lantern_on(column).name == @main.name
}

pub fn Candidate.is_mixed(self) -> Bool { @others.any(other => other.lantern.name != @main.name) }

pub fn Candidate.with_column_moved(self, from: Column, to: Column) -> Candidate {
  others =
    @others.map(other => if other.column == from { Fitting { ..other, column: to } } else { other })
  Candidate { ..self, others }
}
