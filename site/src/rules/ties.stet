// Settles equal totals by the figures that the report prints, whatever the weights.
import ./option { Option }

// They're tried in this order.
pub type TieBreak = darkest | cost | energy | spill | evenness

pub spec fn wins_a_tie(a: Option, b: Option) -> Bool {
  if a.darkest != b.darkest { return a.darkest > b.darkest }
  if a.street_cost.total() != b.street_cost.total() {
    return a.street_cost.total() < b.street_cost.total()
  }

  if a.street_energy != b.street_energy { return a.street_energy < b.street_energy }
  if a.figures.spill != b.figures.spill { return a.figures.spill < b.figures.spill }
  a.figures.evenness > b.figures.evenness
}

fn TieBreak.favours(self, a: Option, b: Option) -> Bool {
  match self {
    :darkest => a.darkest > b.darkest
    :cost => a.street_cost.total() < b.street_cost.total()
    :energy => a.street_energy < b.street_energy
    :spill => a.figures.spill < b.figures.spill
    :evenness => a.figures.evenness > b.figures.evenness
  }
}

// Why `a` would be preferred to `b`. It's none if `b` would be, or if no figure parts them.
pub fn reason_to_prefer(a: Option, b: Option) -> TieBreak? {
  claim (result is not none) == wins_a_tie(a, b)

  first = try TieBreak.all.first_where(it => it.favours(a, b) or it.favours(b, a))
  if first.favours(a, b) { first } else { none }
}
