import ./fixtures { brief, globe, short_street, street_with, weights_of }

test "an option's figures and scores match those worked out by hand" {
  option = assess(short_street(), globe, brief())
  expect option.darkest == 1.03 and option.at_full.average == 8.35
  expect option.figures
    == ByCriterion<Figure> { evenness: 12.3, energy: 93, cost: 1681, spill: 14.15 }
  expect option.scores == ByCriterion<Score> { evenness: 25, energy: 54, cost: 32, spill: 29 }
}

test "an option qualifies at the minimum, and not a hundredth below" {
  expect assess(short_street(), globe, Brief { ..brief(), minimum: 1.03 }).qualifies
  expect not assess(short_street(), globe, Brief { ..brief(), minimum: 1.04 }).qualifies
}

test "the minimum can be made to hold late at night too" {
  strict = Brief { ..brief(), holds_when_dimmed: true }
  option = assess(short_street(), globe, strict)
  expect option.darkest == 0.51 and not option.qualifies
  expect option.scores == assess(short_street(), globe, brief()).scores
}

test "nothing qualifies on a street with no columns" {
  option = assess(street_with([]), globe, Brief { ..brief(), minimum: 0.01 })
  expect not option.qualifies and option.figures.evenness == 0
}

test "the weights can't all be nothing" {
  var changed = brief()
  for criterion in Criterion.all { changed.set_weight(criterion, 0) }
  expect changed.weights == weights_of(0, 0, 0, 1)
}
