import ./fixtures { scored, weights_of }

// With the weight on evenness at w%, these three total 70 − 0.5w, 60 and 20 + 0.6w points.
fn three_options() -> List<Option> {
  [scored(20, 70, 70, 70), scored(60, 60, 60, 60), scored(80, 20, 20, 20)]
}

test "the lead changes where the totals cross" {
  found = Sensitivity(three_options(), weights_of(50, 20, 20, 10), :evenness)

  // The first two tie at 20%, where the first is preferred.
  expect found.lower == Tipping { percent: 20, winner: 0 }
  expect found.higher == Tipping { percent: 67, winner: 2 }
  expect found.nearest() == found.higher
  expect found.leads().map(it => (it.from, it.to, it.leader))
    == [(0, 20, 0), (21, 66, 1), (67, 100, 2)]
}

test "a weight that's at either end can only move one way" {
  at_top = Sensitivity(three_options(), weights_of(100, 0, 0, 0), :evenness)
  expect at_top.higher is none and at_top.lower == Tipping { percent: 66, winner: 1 }
  at_bottom = Sensitivity(three_options(), weights_of(0, 100, 0, 0), :evenness)
  expect at_bottom.lower is none and at_bottom.higher == Tipping { percent: 21, winner: 1 }
}

test "no weight lets an option win that's too dark" {
  var options = three_options()
  options[2].qualifies = false
  expect Sensitivity(options, weights_of(50, 20, 20, 10), :evenness).higher is none
}

test "without a leader, there's nothing to tip" {
  found = Sensitivity([], weights_of(50, 20, 20, 10), :cost)
  expect found.nearest() is none and found.leads().is_empty()
}
