import ./fixtures { scored, weights_of }
import ./scoring { Score }

// If evenness weighs w and the rest weigh 50, these total 35 + 0.2w, 30 + 0.6w and 10 + 0.9w.
fn three_options() -> List<Option> {
  [scored(20, 70, 70, 70), scored(60, 60, 60, 60), scored(90, 20, 20, 20)]
}

test "the lead changes where the totals cross" {
  found = Sensitivity(three_options(), weights_of(50, 20, 20, 10), :evenness)
  expect found.lower == Tipping { weight: 12, winner: 0 }
  expect found.higher == Tipping { weight: 67, winner: 2 }
  expect found.nearest() == found.higher
  expect found.leads().map(it => (it.from, it.to, it.leader))
    == [(0, 12, 0), (13, 66, 1), (67, 100, 2)]
}

test "a weight of nothing can only rise" {
  found = Sensitivity(three_options(), weights_of(0, 50, 0, 0), :evenness)
  expect found.lower is none and found.higher == Tipping { weight: 13, winner: 1 }
}

test "a tipping point is found beyond the end of the slider" {
  found = Sensitivity(three_options(), weights_of(100, 40, 40, 20), :evenness)
  expect found.higher == Tipping { weight: 134, winner: 2 }
  expect found.leads().last()?.to == 100

  // The first two tie here, and the first is preferred.
  expect found.lower == Tipping { weight: 25, winner: 0 }
}

test "no weight lets an option win that's too dark" {
  var options = three_options()
  options[2].qualifies = false
  expect Sensitivity(options, weights_of(50, 20, 20, 10), :evenness).higher is none
}

test "without a leader, there's nothing to tip" {
  found = Sensitivity([], weights_of(50, 20, 20, 10), :cost)
  expect found.nearest() is none and found.leads().is_empty()
}

test "there's no higher tipping point only if no weight at all would do" (
  scores: [(Score, Score); 3],
) {
  options = scores.map(((evenness, rest)) => scored(evenness, rest, rest, rest))
  weights = weights_of(30, 30, 20, 20)
  holds = find_leader(options, weights_of(1_000_000, 30, 20, 20)) == find_leader(options, weights)
  expect (Sensitivity(options, weights, :evenness).higher is none) == holds
}

test "the only weight has no tipping point at nothing, where it can't go" {
  found = Sensitivity(three_options(), weights_of(40, 0, 0, 0), :evenness)
  expect found.nearest() is none and found.leads() == [Lead { from: 0, to: 100, leader: 2 }]
}

test "the furthest that a tipping point can be is found, on every criterion" {
  // The rival is 300 points behind, and each unit of this weight makes up a hundredth of one.
  criterion = each(Criterion.evenness, :energy, :cost, :spill)
  var leader = scored(100, 100, 100, 100), rival = scored(0, 0, 0, 0)
  leader.scores.at(criterion) = 0
  rival.scores.at(criterion) = 1
  found = Sensitivity([leader, rival], weights_of(100, 100, 100, 100), criterion)
  expect found.lower is none and found.higher == Tipping { weight: 30_001, winner: 1 }
}

test "a slider's band names the leader at every setting" (
  scores: [[Score; 4]; 3],
  criterion: Criterion,
) {
  options = scores.map(it => scored(it[0], it[1], it[2], it[3]))
  weights = weights_of(35, 25, 25, 15)
  leads = Sensitivity(options, weights, criterion).leads()
  expect leads.map(lead => lead.from) + [101] == [0] + leads.map(lead => lead.to + 1)
  for lead in leads {
    for to in lead.from..=lead.to {
      expect find_leader(options, with_weight(weights, criterion, to)) == lead.leader
    }
  }
}
