// Turns measured figures into scores, and scores into points. A figure is scored on a fixed scale,
// and never against the best or worst of the candidates, so no candidate can affect another.
import ./criteria { ByCriterion, Criterion, by_criterion }
import ./weights { Weights, weight_sum }

// A measurement in its criterion's own unit.
pub type Figure = Decimal(2)
pub type ScaleEnd = Figure where 0 <= it <= 100_000, "Enter a number from 0 to 100,000."
pub type Score = Int where 0 <= it <= 100

pub data Scale { low: ScaleEnd, high: ScaleEnd } where low < high

// It's none unless `best` really is the better figure.
pub fn Scale.between(criterion: Criterion, worst: ScaleEnd, best: ScaleEnd) -> Scale? {
  (low, high) = if criterion.is_more_better { (worst, best) } else { (best, worst) }
  if low < high { Scale { low, high } } else { none }
}

// The figure that scores 0, and the figure that scores 100.
pub fn Scale.worst_and_best(self, criterion: Criterion) -> (ScaleEnd, ScaleEnd) {
  if criterion.is_more_better { (@low, @high) } else { (@high, @low) }
}

pub fn Scale.covers(self, figure: Figure) -> Bool { @low <= figure <= @high }

// The score runs in a straight line between the scale's ends, and is rounded to a whole number.
pub fn Scale.score(self, criterion: Criterion, figure: Figure) -> Score {
  (low, high) = (@low.units, @high.units)
  within = figure.units.clamp(low, high)
  gained = if criterion.is_more_better { within - low } else { high - within }
  span = high - low
  (gained * 200 + span) / (span * 2)
}

pub proof fn better_never_scores_less(scale: Scale, criterion: Criterion, a: Figure, b: Figure) {
  require if criterion.is_more_better { a >= b } else { a <= b }
  claim scale.score(criterion, a) >= scale.score(criterion, b)
}

// What the claims mean by an option's total before it's scaled or rounded. `merit` works it out.
pub spec fn unscaled_total(scores: ByCriterion<Score>, weights: Weights) -> Int {
  opaque

  weights.evenness * scores.evenness
    + weights.energy * scores.energy
    + weights.cost * scores.cost
    + weights.spill * scores.spill
}

// Each score times its weight, added up. Options are ranked by this, since it's never rounded.
pub fn merit(scores: ByCriterion<Score>, weights: Weights) -> Int {
  parts = by_criterion(criterion => weights.at(criterion) * scores.at(criterion))
  parts.evenness + parts.energy + parts.cost + parts.spill
}

// Marks out of 100, as they're shown.
pub type Points = Decimal(2)

// What an option would get if it scored 100 on everything, whatever the weights add up to.
pub const full_marks = 100

// The points that a merit is worth, to the nearest hundredth. A half goes up.
fn out_of_100(amount: Int, weights: Weights) -> Points {
  require amount >= 0 and weight_sum(weights) > 0

  sum = weight_sum(weights)
  Points.units((2 * full_marks * amount + sum) / (2 * sum))
}

// The points that a score of 100 on this criterion is worth.
pub fn share(weights: Weights, criterion: Criterion) -> Points {
  require weight_sum(weights) > 0

  spec sum = weights.evenness + weights.energy + weights.cost + weights.spill
  claim -sum < 2 * (result.units * sum - 10_000 * weights.at(criterion)) <= sum

  out_of_100(100 * weights.at(criterion), weights)
}

// An option's points as they're shown. A printed total can't drift from its printed parts.
pub type Tally { pub readonly contributions: ByCriterion<Points>, pub readonly total: Points }
  claim @total
    == @contributions.evenness + @contributions.energy + @contributions.cost + @contributions.spill

pub fn Tally.new(scores: ByCriterion<Score>, weights: Weights) -> Tally {
  require weight_sum(weights) > 0

  spec whole = weights.evenness + weights.energy + weights.cost + weights.spill

  // The total is out of 100, to the nearest hundredth, and a half goes up.
  claim -whole < 2 * (result.total.units * whole - 100 * unscaled_total(scores, weights)) <= whole
  claim 0 <= result.total <= 100

  // A contribution is less than a hundredth from its exact value, so one that needs no rounding
  // gets none.
  claim every it: Criterion {
    (result.contributions.at(it).units * whole - 100 * weights.at(it) * scores.at(it)).abs() < whole
  }

  // Four parts that were each rounded to the nearest might not add up to the total. So they're
  // rounded down, and then given the hundredths that are spare.
  sum = weight_sum(weights)
  total = out_of_100(merit(scores, weights), weights)
  scaled = by_criterion(it => full_marks * weights.at(it) * scores.at(it))
  (kept, lost) = (by_criterion(it => scaled.at(it) / sum), by_criterion(it => scaled.at(it) % sum))
  spare = total.units - (kept.evenness + kept.energy + kept.cost + kept.spill)
  extra = hand_out(spare, lost, sum)
  Tally { contributions: by_criterion(it => Points.units(kept.at(it) + extra.at(it))), total }
}

// One each goes to those that lost most, or to the first of those that lost the same.
fn hand_out(spare: Int, lost: ByCriterion<Int>, sum: Int) -> ByCriterion<Int> {
  proved require every it: Criterion { 0 <= lost.at(it) < sum }
  proved require -sum
    < 2 * (spare * sum - (lost.evenness + lost.energy + lost.cost + lost.spill))
    <= sum
  claim result.evenness + result.energy + result.cost + result.spill == spare
  claim every it: Criterion {
    result.at(it) == 0 or (result.at(it) == 1 and lost.at(it) > 0)
  }

  by_criterion(it => {
    ahead = Criterion.all.count(other => {
      lost.at(other) > lost.at(it) or (lost.at(other) == lost.at(it) and Int(other) < Int(it))
    })

    if ahead < spare { 1 } else { 0 }
  })
}

// Multiplying all four weights by one number changes no total. The number may be a fraction.
pub proof fn only_proportions_matter(
  scores: ByCriterion<Score>,
  weights: Weights,
  multiplied: Weights,
  numerator: Int,
  denominator: Int,
) {
  require weight_sum(weights) > 0 and weight_sum(multiplied) > 0
  require numerator > 0 and denominator > 0
  require every it: Criterion {
    multiplied.at(it) * denominator == weights.at(it) * numerator
  }

  claim if Tally(scores, weights) returns before and Tally(scores, multiplied) returns after {
    after.total == before.total
  }

  spec (first, second) = (unscaled_total(scores, weights), unscaled_total(scores, multiplied))
  prove second * denominator == first * numerator
  prove weight_sum(multiplied) * denominator == weight_sum(weights) * numerator
  proof equal_fractions_round_alike(
    100 * first,
    weight_sum(weights),
    100 * second,
    weight_sum(multiplied),
  )
}

proof fn equal_fractions_round_alike(a: Int, under_a: Int, b: Int, under_b: Int) {
  require a >= 0 and b >= 0 and under_a > 0 and under_b > 0 and a * under_b == b * under_a
  claim (2 * a + under_a) / (2 * under_a) == (2 * b + under_b) / (2 * under_b)

  spec rounded = (2 * a + under_a) / (2 * under_a)
  spec other_rest = 2 * b + under_b - rounded * 2 * under_b
  prove 0 <= other_rest < 2 * under_b
}
