// Sentences about schemes.
import ../rules/candidate { Candidate }
import ../rules/catalogue { Listing }
import ../rules/project { InUse }
import ../rules/street { Street }
import ./lists { listed }

// The lanterns other than the main one come in the catalogue's order.
pub fn what_goes_where(candidate: Candidate, street: Street, catalogue: [Listing]) -> Text {
  changed = street.in_order().filter(column => not candidate.has_main_on(column))
  var groups = List<Text>()
  for listing in catalogue {
    name = listing.lantern.name
    columns = changed.filter(column => candidate.lanterns.on(column).name == name)
    if columns.is_empty() { continue }
    noun = if columns.size == 1 { "column" } else { "columns" }
    groups.push("{name} on {noun} {listed(columns.map(column => "{street.number_of(column)}"))}")
  }

  main = candidate.lanterns.main.name
  last = groups.pop() else return "{main} on every column"
  if groups.is_empty() { return "{main}, with {last}" }
  "{main}, with {groups.join(", ")}, and {last}"
}

pub fn cant_delete(lantern: Str, refusal: InUse) -> Text {
  users = refusal.schemes.map(scheme => "{scheme.name} on {scheme.street}")
  "{lantern} can't be deleted, because it's used by {listed(users)}."
}
