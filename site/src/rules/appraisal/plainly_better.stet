// Proves that an option that's plainly better than another is ranked above it. None of this runs.
//
// An option that's no worse for the whole street is no worse for the mean column, so it scores no
// less on any criterion. Its total is then either higher, or tied and settled in its favour by the
// figure in which it's better.
part of appraisal

// It's no worse in any of the five figures that the report prints, and better in at least one.
spec fn is_plainly_better(a: Option, b: Option) -> Bool {
  gains = [
    a.darkest.units - b.darkest.units,
    b.street_cost.total() - a.street_cost.total(),
    b.street_energy.units - a.street_energy.units,
    b.figures.spill.units - a.figures.spill.units,
    a.figures.evenness.units - b.figures.evenness.units,
  ]

  gains.all(gain => gain >= 0) and gains.any(gain => gain > 0)
}

// Whatever the weights and scales, no option is ranked above one that's plainly better.
pub proof fn the_plainly_better_is_ranked_higher(
  street: Street,
  candidates: [Candidate],
  brief: Brief,
) {
  // Nothing is ranked on a street that has no lamps.
  require not street.columns.is_empty()

  claim if appraise(street, candidates, brief) returns appraisal
      and appraisal.ranking() returns ranking {
    every later in 0..ranking.size {
      every earlier in 0..later { not is_plainly_better(ranking[later], ranking[earlier]) }
    }
  }

  if appraise(street, candidates, brief) returns appraisal {
    prove every i, a in appraisal.options {
      every j, b in appraisal.options {
        not is_plainly_better(a, b) or is_better(a, b, brief.weights)
      }
    } by {
      plainly_better_is_better(street, candidates[i], candidates[j], brief)
    }
  }
}

proof fn plainly_better_is_better(street: Street, a: Candidate, b: Candidate, brief: Brief) {
  require not street.columns.is_empty()

  claim if assess(street, a, brief) returns first
      and assess(street, b, brief) returns second
      and is_plainly_better(first, second) {
    is_better(first, second, brief.weights)
  }

  no_worse_never_scores_less(street, a, b, brief)
}

// It's no worse in any figure that's scored.
spec fn is_no_worse(a: Option, b: Option) -> Bool {
  a.figures.evenness >= b.figures.evenness
    and a.street_energy <= b.street_energy
    and a.street_cost.total() <= b.street_cost.total()
    and a.figures.spill <= b.figures.spill
}

pub proof fn no_worse_never_scores_less(street: Street, a: Candidate, b: Candidate, brief: Brief) {
  require not street.columns.is_empty()

  claim if assess(street, a, brief) returns first
      and assess(street, b, brief) returns second
      and is_no_worse(first, second) {
    every it: Criterion { first.scores.at(it) >= second.scores.at(it) }
  }

  scores_come_from_the_means(street, a, brief)
  scores_come_from_the_means(street, b, brief)
  if assess(street, a, brief) returns first
      and assess(street, b, brief) returns second
      and is_no_worse(first, second) {
    means_keep_their_order(
      first.street_energy.units, second.street_energy.units, street.columns.size,
    )
    means_keep_their_order(
      first.street_cost.total(),
      second.street_cost.total(),
      street.columns.size,
    )
    better_never_scores_less(
      brief.scales.evenness, :evenness, first.figures.evenness, second.figures.evenness,
    )
    better_never_scores_less(
      brief.scales.energy, :energy, first.figures.energy, second.figures.energy,
    )
    better_never_scores_less(brief.scales.cost, :cost, first.figures.cost, second.figures.cost)
    better_never_scores_less(brief.scales.spill, :spill, first.figures.spill, second.figures.spill)
  }
}

proof fn scores_come_from_the_means(street: Street, candidate: Candidate, brief: Brief) {
  require not street.columns.is_empty()

  claim if assess(street, candidate, brief) returns option {
    option.figures.energy.units == mean(option.street_energy.units, street.columns.size)
      and option.figures.cost.units == 100 * mean(option.street_cost.total(), street.columns.size)
      and every it: Criterion {
        option.scores.at(it) == brief.scales.at(it).score(it, option.figures.at(it))
      }
  }
}

proof fn means_keep_their_order(less: Int, more: Int, count: Int) {
  require count > 0 and less <= more
  claim if mean(less, count) returns first and mean(more, count) returns second { first <= second }
}
