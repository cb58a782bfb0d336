// How far each weight would have to move before another option won. Every setting of the weight is
// tried by the same two rules that the sliders and the recommendation use, so they can't disagree.
import ./appraisal { find_leader }
import ./criteria { Criterion }
import ./option { Option }
import ./weights { Weights }

// The option at position `winner` would lead with the weight at `percent`.
pub data Tipping { percent: Int, winner: Int }

pub data Sensitivity {
  key criterion: Criterion,
  percent: Int,
  // The leader at each weight from 0% to 100%.
  leaders: List<Int?>,
  // The nearest weights, below and above, at which the lead changes.
  lower: Tipping?,
  higher: Tipping?,
}

pub fn Sensitivity.new(options: [Option], weights: Weights, criterion: Criterion) -> Sensitivity {
  spec now = weights.at(criterion)
  spec current = find_leader(options, weights)

  // At a tipping point, the option that it names really does take over.
  claim if result.lower is some(tip) {
    0 <= tip.percent < now
      and current != tip.winner
      and find_leader(options, weights.moved(criterion, tip.percent)) == tip.winner
  }

  claim if result.higher is some(tip) {
    now < tip.percent <= 100
      and current != tip.winner
      and find_leader(options, weights.moved(criterion, tip.percent)) == tip.winner
  }

  // No smaller move changes the leader, and where there's no tipping point, no move does.
  claim every to in (result.lower?.percent else -1) + 1..now {
    find_leader(options, weights.moved(criterion, to)) == current
  }

  claim every to in now + 1..(result.higher?.percent else 101) {
    find_leader(options, weights.moved(criterion, to)) == current
  }

  percent = weights.at(criterion)
  leader = find_leader(options, weights)
  leaders = List.filled_by(101, to => find_leader(options, weights.moved(criterion, to)))
  below = leaders[..percent].find_last_where(other => other != leader)
  above = leaders[percent + 1..].find_where(other => other != leader).map(n => percent + 1 + n)
  (lower, higher) = (tipping_at(leaders, below), tipping_at(leaders, above))
  Sensitivity { criterion, percent, leaders, lower, higher }
}

fn tipping_at(leaders: [Int?], found: Int?) -> Tipping? {
  percent = try found
  Tipping { percent, winner: try leaders[percent] }
}

pub fn Sensitivity.distance_to(self, tipping: Tipping) -> Int { (tipping.percent - @percent).abs() }

pub fn Sensitivity.nearest(self) -> Tipping? {
  [@lower, @higher].filter_map(tipping => tipping).min_by(tipping => @distance_to(tipping))
}

// A range of the weight, including both its ends, over which one option leads.
pub data Lead { key from: Int, to: Int, leader: Int }

pub fn Sensitivity.leads(self) -> List<Lead> {
  var leads = List<Lead>(), from = 0
  for run in @leaders.chunks_by(leader => leader) {
    if run[0] is some(leader) { leads.push(Lead { from, to: from + run.size - 1, leader }) }
    from += run.size
  }

  leads
}
