// A criterion's weight says how much it counts against the other three.
//
// The weights aren't made to add up to 100. Moving one would then mean rounding the other three,
// and in a close race that rounding is enough to pass the lead back and forth. Only the points
// that are shown are scaled to 100.
import ./criteria { ByCriterion, Criterion }

pub const max_weight = 100

pub type Weight = Int where it >= 0
pub type Weights = ByCriterion<Weight>

pub fn weight_sum(weights: Weights) -> Int {
  weights.evenness + weights.energy + weights.cost + weights.spill
}

// Weights that were all nothing would leave nothing to choose between the options.
pub fn can_be_chosen(weights: Weights) -> Bool {
  Criterion.all.all(criterion => weights.at(criterion) <= max_weight) and weight_sum(weights) > 0
}

// A weight can fall to nothing, unless it's the only one left.
pub fn least_weight(weights: Weights, criterion: Criterion) -> Weight {
  if weight_sum(weights) == weights.at(criterion) { 1 } else { 0 }
}

// The tipping points' claims skip any weight below the least, so that mustn't hide a real setting.
pub proof fn only_all_nothing_is_skipped(weights: Weights, criterion: Criterion) {
  spec is_alone = every other: Criterion { other == criterion or weights.at(other) == 0 }
  claim if least_weight(weights, criterion) returns least {
    least == if is_alone { 1 } else { 0 }
  }
}

pub fn with_weight(weights: Weights, criterion: Criterion, to: Weight) -> Weights {
  claim every other: Criterion {
    result.at(other) == if other == criterion { to } else { weights.at(other) }
  }

  var moved = copy weights
  moved.at(criterion) = to
  moved
}
