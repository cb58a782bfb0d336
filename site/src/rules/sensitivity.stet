// How far each weight would have to move, by itself, before another option won. Every setting is
// tried by the same rule that makes the recommendation, so the two can't disagree.
import ./appraisal { find_leader }
import ./criteria { Criterion }
import ./option { Option }
import ./weights { Weights, least_weight, max_weight, with_weight }

// The option at position `winner` would lead if the weight were `weight`.
pub data Tipping { weight: Int, winner: Int }

pub data Sensitivity {
  key criterion: Criterion,
  weight: Int,
  // The leader at each weight from 0 up to `max_weight`, or beyond if a tipping point is there.
  leaders: List<Int?>,
  // The nearest weights, below and above, at which the lead changes.
  lower: Tipping?,
  higher: Tipping?,
}

pub fn Sensitivity.new(options: [Option], weights: Weights, criterion: Criterion) -> Sensitivity {
  spec now = weights.at(criterion)
  spec current = find_leader(options, weights)

  // At a tipping point, the option that it names really does take over.
  claim if result.lower is some(tip) {
    least_weight(weights, criterion) <= tip.weight < now
      and current != tip.winner
      and find_leader(options, with_weight(weights, criterion, tip.weight)) == tip.winner
  }

  claim if result.higher is some(tip) {
    now < tip.weight
      and current != tip.winner
      and find_leader(options, with_weight(weights, criterion, tip.weight)) == tip.winner
  }

  // No smaller move changes the leader. Where there's no tipping point, no weight that can be
  // chosen does.
  claim every to in (result.lower?.weight else -1) + 1..now {
    to < least_weight(weights, criterion)
      or find_leader(options, with_weight(weights, criterion, to)) == current
  }

  claim every to in now + 1..(result.higher?.weight else 101) {
    find_leader(options, with_weight(weights, criterion, to)) == current
  }

  weight = weights.at(criterion)
  leader = find_leader(options, weights)
  last = max(max(max_weight, weight), horizon(options, weights, criterion) else 0)
  least = min(least_weight(weights, criterion), weight)
  leaders = List.filled_by(last + 1, to => {
    find_leader(options, with_weight(weights, criterion, max(to, least)))
  })

  below = leaders[least..weight].find_last_where(other => other != leader).map(n => least + n)
  above = leaders[weight + 1..].find_where(other => other != leader).map(n => weight + 1 + n)
  (lower, higher) = (tipping_at(leaders, below), tipping_at(leaders, above))
  Sensitivity { criterion, weight, leaders, lower, higher }
}

// A weight by which some rival will have passed the leader, if any scores better on the criterion.
// It may be off the end of the slider, which mustn't make a narrow lead look safe.
fn horizon(options: [Option], weights: Weights, criterion: Criterion) -> Int? {
  leader = options[try find_leader(options, weights)]
  passing_weights = options.filter_map(rival => {
    gain = rival.scores.at(criterion) - leader.scores.at(criterion)
    gap = leader.tally(weights).total - rival.tally(weights).total
    if rival.qualifies and gain > 0 {
      some(weights.at(criterion) + gap.units / gain + 1)
    } else {
      none
    }
  })

  passing_weights.min()
}

fn tipping_at(leaders: [Int?], found: Int?) -> Tipping? {
  weight = try found
  Tipping { weight, winner: try leaders[weight] }
}

pub fn Sensitivity.distance_to(self, tipping: Tipping) -> Int { (tipping.weight - @weight).abs() }

pub fn Sensitivity.nearest(self) -> Tipping? {
  [@lower, @higher].filter_map(tipping => tipping).min_by(tipping => @distance_to(tipping))
}

// A part of the slider, including both its ends, over which one option leads.
pub data Lead { key from: Int, to: Int, leader: Int }

pub fn Sensitivity.leads(self) -> List<Lead> {
  var leads = List<Lead>(), from = 0
  for run in @leaders.first_items(max_weight + 1).chunks_by(leader => leader) {
    if run[0] is some(leader) { leads.push(Lead { from, to: from + run.size - 1, leader }) }
    from += run.size
  }

  leads
}
