import ./fixtures { weights_of }

test "a score runs between the scale's ends, and stops at them" {
  scale = Scale { low: 20, high: 220 }
  figures: List<Figure> = [0, 20, 70, 71, 220, 999]
  expect figures.map(figure => Int(scale.score(:evenness, figure))) == [0, 0, 25, 26, 100, 100]
  expect figures.map(figure => Int(scale.score(:energy, figure))) == [100, 100, 75, 75, 0, 0]
}

test "each contribution is a weight times a score" {
  scores = ByCriterion<Score> { evenness: 71, energy: 33, cost: 99, spill: 1 }
  tally = Tally(scores, weights_of(33, 27, 21, 19))
  expect Criterion.all.map(it => tally.contributions.at(it)) == [23.43, 8.91, 20.79, 0.19]
  expect tally.total == 53.32 and merit(scores, weights_of(33, 27, 21, 19)) == 5332
}
