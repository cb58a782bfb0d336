// The four things that an option is judged on.

pub table Criterion | label: Str      | unit: Str | measure: Str                        | is_more_better: Bool {
  evenness          | "Evenness"      | "%"       | "Darkest point against the average" | true
  energy            | "Energy"        | "kWh"     | "Per column, per year"              | false
  cost              | "Lifetime cost" | "£"       | "Per column, over 25 years"         | false
  spill             | "Spill"         | "lux"     | "On the brightest house front"      | false
}

// One value for each criterion.
pub data ByCriterion<T> { evenness: T, energy: T, cost: T, spill: T }

pub fn by_criterion<T: Owned>(value_for: fn(Criterion) -> T) -> ByCriterion<T> {
  ByCriterion {
    evenness: value_for(:evenness),
    energy: value_for(:energy),
    cost: value_for(:cost),
    spill: value_for(:spill),
  }
}

pub fn ByCriterion.at(self, criterion: Criterion) -> edit T {
  match criterion {
    :evenness => @evenness
    :energy => @energy
    :cost => @cost
    :spill => @spill
  }
}
