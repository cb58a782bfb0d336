import ./fixtures { four, weights_of }

type Percent = Int where 0 <= it <= 100

test "exact weights have to add up to 100" {
  expect Weights.exactly(four(25, 25, 25, 24)) is none
  expect Weights.exactly(four(110, -10, 0, 0)) is none
  expect Weights.exactly(four(100, 0, 0, 0)) is not none
}

test "the other weights give way in proportion" {
  expect weights_of(40, 30, 20, 10).moved(:evenness, 70).percent == four(70, 15, 10, 5)

  // The exact shares are 29.5, 19.67 and 9.83.
  expect weights_of(40, 30, 20, 10).moved(:evenness, 41).percent == four(41, 29, 20, 10)
}

test "a trip to 100% and back restores the others" {
  there = weights_of(40, 30, 20, 10).moved(:cost, 100)
  expect there.moved(:cost, 20).percent == four(40, 30, 20, 10)
}

test "weights that were all nothing share equally" {
  expect weights_of(0, 100, 0, 0).moved(:energy, 9).percent == four(31, 9, 30, 30)
}

test "each other weight is within a point of its exact share" (
  earlier: List<(Criterion, Percent)>,
  criterion: Criterion,
  to: Percent,
) {
  var before = weights_of(40, 30, 20, 10)
  for (other, percent) in earlier {
    if other != criterion { before = before.moved(other, percent) }
  }

  rest = 100 - before.at(criterion)
  after = before.moved(criterion, to)
  for other in Criterion.all {
    if other == criterion or rest == 0 { continue }
    expect (after.at(other) * rest - before.at(other) * (100 - to)).abs() < rest
  }
}
