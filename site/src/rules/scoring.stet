// Turns measured figures into scores, and scores into points. A figure is scored on a fixed scale,
// and never against the best or worst of the candidates, so no candidate can affect another.
import ./criteria { ByCriterion, Criterion, by_criterion }
import ./weights { Weights, weight_sum }

// A measurement in its criterion's own unit.
pub type Figure = Decimal(2)
pub type ScaleEnd = Figure where 0 <= it <= 100_000, "Enter a number from 0 to 100,000."
pub type Score = Int where 0 <= it <= 100

pub data Scale { low: ScaleEnd, high: ScaleEnd } where low < high

// It's none unless `best` really is the better figure.
pub fn Scale.between(criterion: Criterion, worst: ScaleEnd, best: ScaleEnd) -> Scale? {
  (low, high) = if criterion.is_more_better { (worst, best) } else { (best, worst) }
  if low < high { Scale { low, high } } else { none }
}

// The figure that scores 0, and the figure that scores 100.
pub fn Scale.worst_and_best(self, criterion: Criterion) -> (ScaleEnd, ScaleEnd) {
  if criterion.is_more_better { (@low, @high) } else { (@high, @low) }
}

pub fn Scale.covers(self, figure: Figure) -> Bool { @low <= figure <= @high }

// The score runs in a straight line between the scale's ends, and is rounded to a whole number.
pub fn Scale.score(self, criterion: Criterion, figure: Figure) -> Score {
  (low, high) = (@low.units, @high.units)
  within = figure.units.clamp(low, high)
  gained = if criterion.is_more_better { within - low } else { high - within }
  span = high - low
  (gained * 200 + span) / (span * 2)
}

pub proof fn better_never_scores_less(scale: Scale, criterion: Criterion, a: Figure, b: Figure) {
  require if criterion.is_more_better { a >= b } else { a <= b }
  claim scale.score(criterion, a) >= scale.score(criterion, b)
}

// Each score times its weight, added up. Options are ranked by this, since it's never rounded.
pub fn merit(scores: ByCriterion<Score>, weights: Weights) -> Int {
  Criterion.all.sum(criterion => weights.at(criterion) * scores.at(criterion))
}

// A score is a whole percentage of a whole weight, which is exact to two places. So points are
// never rounded, and a printed total can't drift from its printed parts.
pub type Points = Decimal(2)

pub type Tally { pub readonly contributions: ByCriterion<Points>, pub readonly total: Points }
  claim @total
    == @contributions.evenness + @contributions.energy + @contributions.cost + @contributions.spill

pub fn Tally.new(scores: ByCriterion<Score>, weights: Weights) -> Tally {
  claim every criterion: Criterion {
    result.contributions.at(criterion).units == weights.at(criterion) * scores.at(criterion)
  }

  claim 0 <= result.total.units <= 100 * weight_sum(weights)

  parts = by_criterion(criterion => Points.units(weights.at(criterion) * scores.at(criterion)))
  Tally { contributions: parts, total: parts.evenness + parts.energy + parts.cost + parts.spill }
}
