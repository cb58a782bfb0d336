// Proves that an option's total doesn't depend on its rivals, and that rounding keeps the totals in
// order. None of this runs.
part of appraisal

// A candidate gets the same figures, scores and points in any two lists of candidates.
pub proof fn rivals_make_no_difference(
  street: Street,
  brief: Brief,
  before: [Candidate],
  after: [Candidate],
  i: Int,
  j: Int,
) {
  require 0 <= i < before.size and 0 <= j < after.size and before[i] == after[j]

  claim if appraise(street, before, brief) returns first
      and appraise(street, after, brief) returns second {
    first.options[i] == second.options[j]
      and first.tally(first.options[i]) == second.tally(second.options[j])
  }
}

// Rounding may make two totals look alike, but it never shows the better option with fewer points,
// and never parts two that are tied.
pub proof fn totals_keep_their_order(a: Option, b: Option, weights: Weights) {
  require weight_sum(weights) > 0
    and unscaled_total(a.scores, weights) >= unscaled_total(b.scores, weights)

  claim if a.tally(weights) returns first and b.tally(weights) returns second {
    first.total >= second.total
  }

  prove if a.tally(weights) returns first and b.tally(weights) returns second {
    (second.total.units - first.total.units) * weight_sum(weights) < weight_sum(weights)
  }
}
