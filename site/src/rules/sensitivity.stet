// How far each weight would have to move, by itself, before another option won. Every setting is
// tried by the same rule that makes the recommendation, so the two can't disagree.
import ./appraisal { Appraisal, find_leader, wins }
import ./criteria { Criterion }
import ./option { Option }
import ./scoring { unscaled_total }
import ./weights { Weight, Weights, least_weight, max_weight, with_weight }

// The option at position `winner` would lead if the weight were `weight`.
pub data Tipping { weight: Int, winner: Int }

pub data Sensitivity {
  key criterion: Criterion,
  weight: Int,
  // The leader at each weight from 0 up to `max_weight`, or beyond if a tipping point is there.
  leaders: List<Int?>,
  // The nearest weights, below and above, at which the lead changes.
  lower: Tipping?,
  higher: Tipping?,
}

pub fn Sensitivity.new(options: [Option], weights: Weights, criterion: Criterion) -> Sensitivity {
  spec now = weights.at(criterion)
  spec current = find_leader(options, weights)

  // At a tipping point, the option that it names really does take over.
  claim if result.lower is some(tip) {
    least_weight(weights, criterion) <= tip.weight < now
      and current != tip.winner
      and find_leader(options, with_weight(weights, criterion, tip.weight)) == tip.winner
  }

  claim if result.higher is some(tip) {
    now < tip.weight
      and current != tip.winner
      and find_leader(options, with_weight(weights, criterion, tip.weight)) == tip.winner
  }

  // No smaller move changes the leader. Where there's no tipping point, no weight that can be
  // chosen does.
  claim every to in (result.lower?.weight else -1) + 1..now {
    to < least_weight(weights, criterion)
      or find_leader(options, with_weight(weights, criterion, to)) == current
  }

  claim every to in now + 1..(result.higher?.weight else 101) {
    find_leader(options, with_weight(weights, criterion, to)) == current
  }

  // Nor does any weight at all, however far it is beyond the slider's end.
  claim if result.higher is none and current is some(best) {
    every to: Weight {
      to <= now or wins(options, with_weight(weights, criterion, to), best)
    }
  }

  claim result.criterion == criterion and result.weight == now

  weight = weights.at(criterion)
  leader = find_leader(options, weights)
  last = max(max(max_weight, weight), horizon(options, weights, criterion) else 0)
  least = min(least_weight(weights, criterion), weight)
  leaders = List.filled_by(last + 1, to => {
    find_leader(options, with_weight(weights, criterion, max(to, least)))
  })

  // If a rival can ever pass the leader, it has done so within this list.
  prove if leader is not none and horizon(options, weights, criterion) is some(far) {
    weight < far <= last and leaders[far] != leader
  }

  below = leaders[least..weight].find_last_where(other => other != leader).map(n => least + n)
  above = leaders[weight + 1..].find_where(other => other != leader).map(n => weight + 1 + n)
  (lower, higher) = (tipping_at(leaders, below), tipping_at(leaders, above))
  Sensitivity { criterion, weight, leaders, lower, higher }
}

// A weight by which some rival will have passed the leader, if any scores better on the criterion.
// It may be off the end of the slider, which mustn't make a narrow lead look safe.
fn horizon(options: [Option], weights: Weights, criterion: Criterion) -> Int? {
  spec now = weights.at(criterion)
  claim if find_leader(options, weights) is some(best) and result is some(to) {
    now < to and not wins(options, with_weight(weights, criterion, to), best)
  }

  claim if find_leader(options, weights) is some(best) and result is none {
    every to: Weight {
      to <= now or wins(options, with_weight(weights, criterion, to), best)
    }
  }

  leader = options[try find_leader(options, weights)]
  proof leads_are_linear(options, leader, weights, criterion)
  options.filter_map(rival => passing_weight(rival, leader, weights, criterion)).min()
}

// The weight at which a rival's total would first be above the leader's.
fn passing_weight(rival: Option, leader: Option, weights: Weights, criterion: Criterion) -> Int? {
  spec slope = rival.scores.at(criterion) - leader.scores.at(criterion)
  spec behind = unscaled_total(leader.scores, weights) - unscaled_total(rival.scores, weights)
  claim (result is not none) == (rival.qualifies and slope > 0)
  claim if result is some(to) and behind >= 0 {
    weights.at(criterion) < to and behind < (to - weights.at(criterion)) * slope
  }

  gain = rival.scores.at(criterion) - leader.scores.at(criterion)
  if not rival.qualifies or gain <= 0 { return none }
  gap = leader.merit(weights) - rival.merit(weights)
  weights.at(criterion) + gap / gain + 1
}

// Moving one weight changes a lead in proportion to the difference in the scores on that criterion.
proof fn leads_are_linear(
  options: [Option],
  leader: Option,
  weights: Weights,
  criterion: Criterion,
) {
  claim every to: Weight {
    every rival in options {
      moved = with_weight(weights, criterion, to)
      lead = unscaled_total(rival.scores, weights) - unscaled_total(leader.scores, weights)
      slope = rival.scores.at(criterion) - leader.scores.at(criterion)
      unscaled_total(rival.scores, moved) - unscaled_total(leader.scores, moved)
        == lead + (to - weights.at(criterion)) * slope
    }
  }
}

fn tipping_at(leaders: [Int?], found: Int?) -> Tipping? {
  weight = try found
  Tipping { weight, winner: try leaders[weight] }
}

pub fn Sensitivity.distance_to(self, tipping: Tipping) -> Int { (tipping.weight - @weight).abs() }

pub fn Sensitivity.nearest(self) -> Tipping? {
  claim result == @lower or result == @higher
  claim if @lower is some(tip) { result is some(near) and @is_as_near(near, self, tip) }
  claim if @higher is some(tip) { result is some(near) and @is_as_near(near, self, tip) }

  [@lower, @higher].filter_map(tipping => tipping).min_by(tipping => @distance_to(tipping))
}

spec fn Sensitivity.is_as_near(self, tip: Tipping, other: Sensitivity, other_tip: Tipping) -> Bool {
  (tip.weight - @weight).abs() <= (other_tip.weight - other.weight).abs()
}

pub fn of_each_weight(appraisal: Appraisal) -> List<Sensitivity> {
  claim result.size == Criterion.all.size
  claim every criterion: Criterion {
    result[Int(criterion)] == Sensitivity(appraisal.options, appraisal.brief.weights, criterion)
  }

  Criterion.all.map(criterion => Sensitivity(appraisal.options, appraisal.brief.weights, criterion))
}

// The nearest of all the tipping points, with the weight that it belongs to.
pub fn smallest_change(sensitivities: [Sensitivity]) -> (Sensitivity, Tipping)? {
  claim if result is some((found, tip)) {
    sensitivities.has(found) and (found.lower == tip or found.higher == tip)
  }

  claim every other in sensitivities {
    if other.lower is some(far) {
      result is some((found, tip)) and found.is_as_near(tip, other, far)
    }
  }

  claim every other in sensitivities {
    if other.higher is some(far) {
      result is some((found, tip)) and found.is_as_near(tip, other, far)
    }
  }

  nearest = sensitivities.filter_map(found => found.nearest().map(tip => (found, tip)))
  nearest.min_by(pair => pair.0.distance_to(pair.1))
}

// The change that the report names puts the option that it names first. No smaller change to any
// one weight unseats the leader, and if it names none, no change of any size does.
pub proof fn no_smaller_change_matters(appraisal: Appraisal, criterion: Criterion, to: Weight) {
  require to >= least_weight(appraisal.brief.weights, criterion)

  spec options = appraisal.options
  spec weights = appraisal.brief.weights
  claim if of_each_weight(appraisal) returns all
      and smallest_change(all) returns some((found, tip)) {
    appraisal.leader != tip.winner
      and found.weight == weights.at(found.criterion)
      and tip.weight >= 0
      and wins(options, with_weight(weights, found.criterion, tip.weight), tip.winner)
  }

  claim if of_each_weight(appraisal) returns all
      and smallest_change(all) returns change
      and appraisal.leader is some(best) {
    wins(options, with_weight(weights, criterion, to), best)
      or (change is some((found, tip))
        and (to - weights.at(criterion)).abs() >= (tip.weight - found.weight).abs())
  }
}

// A part of the slider, including both its ends, over which one option leads.
pub data Lead { key from: Int, to: Int, leader: Int }

pub fn Sensitivity.leads(self) -> List<Lead> {
  var leads = List<Lead>(), from = 0
  for run in @leaders.first_items(max_weight + 1).chunks_by(leader => leader) {
    if run[0] is some(leader) { leads.push(Lead { from, to: from + run.size - 1, leader }) }
    from += run.size
  }

  leads
}
