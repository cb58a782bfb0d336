// Something that could light a street: a lantern by itself, or a scheme with its lanterns' data.
import ./allocation { Allocation }
import ./lantern { Lantern }
import ./street { Column, Street }

pub data Candidate { key name: Text, is_scheme: Bool, lanterns: Allocation<Lantern> }

pub fn Candidate.of(lantern: Lantern) -> Candidate {
  claim result.name == lantern.name and not result.is_scheme
  claim every column: Column { result.lanterns.on(column) == lantern }

  Candidate {
    name: lantern.name,
    is_scheme: false,
    lanterns: Allocation { main: lantern, others: [] },
  }
}

// One lantern for each column.
pub fn Candidate.lanterns_in(self, street: Street) -> List<Lantern> {
  street.columns.map(column => @lanterns.on(column))
}

pub fn Candidate.has_main_on(self, column: Column) -> Bool {
  @lanterns.on(column).name == @lanterns.main.name
}

pub fn Candidate.is_mixed(self) -> Bool {
  @lanterns.others.any(other => other.lantern.name != @lanterns.main.name)
}
