import ./fixtures { weights_of }

test "a score runs between the scale's ends, and stops at them" {
  scale = Scale { low: 20, high: 220 }
  figures: List<Figure> = [0, 20, 70, 71, 220, 999]
  expect figures.map(figure => Int(scale.score(:evenness, figure))) == [0, 0, 25, 26, 100, 100]
  expect figures.map(figure => Int(scale.score(:energy, figure))) == [100, 100, 75, 75, 0, 0]
}

test "while the weights add up to 100, each contribution is a score's percentage of its weight" {
  scores = ByCriterion<Score> { evenness: 71, energy: 33, cost: 99, spill: 1 }
  tally = Tally(scores, weights_of(33, 27, 21, 19))
  expect Criterion.all.map(it => tally.contributions.at(it)) == [23.43, 8.91, 20.79, 0.19]
  expect tally.total == 53.32 and merit(scores, weights_of(33, 27, 21, 19)) == 5332
}

fn parts(tally: Tally) -> List<Points> { Criterion.all.map(it => tally.contributions.at(it)) }

test "a total and a share are rounded to the nearest hundredth, and a half goes up" {
  scores = ByCriterion<Score> { evenness: 1, energy: 0, cost: 0, spill: 0 }
  expect Tally(scores, weights_of(1, 7, 0, 0)).total == 0.13
  expect Tally(scores, weights_of(1, 100, 99, 0)).total == 0.01
  expect Tally(scores, weights_of(1, 100, 100, 0)).total == 0
  expect Criterion.all.map(it => share(weights_of(1, 31, 0, 0), it)) == [3.13, 96.88, 0, 0]
}

test "where the nearest hundredths wouldn't add up, the closest calls give way" {
  curlew = ByCriterion<Score> { evenness: 42, energy: 67, cost: 62, spill: 79 }

  // These are 14.2718, 18.2136, 15.0485 and 11.5049, whose nearest make 59.03 and not 59.04.
  expect parts(Tally(curlew, weights_of(35, 28, 25, 15))) == [14.27, 18.21, 15.05, 11.51]

  // These are 18.375, 4.1875, 19.375 and 14.8125, whose nearest make 56.76 and not 56.75.
  expect parts(Tally(curlew, weights_of(35, 5, 25, 15))) == [18.38, 4.19, 19.37, 14.81]

  perfect = ByCriterion<Score> { evenness: 100, energy: 100, cost: 100, spill: 100 }
  expect parts(Tally(perfect, weights_of(0, 1, 1, 1))) == [0, 33.34, 33.33, 33.33]
}

type Setting = Int where 0 <= it <= 100

test "no other four contributions that make the total are nearer to the exact ones" (
  scores: ByCriterion<Score>,
  settings: [Setting; 4],
) {
  sum = settings.sum(setting => setting)
  if sum == 0 { return }
  tally = Tally(scores, weights_of(settings[0], settings[1], settings[2], settings[3]))

  // These are in hundredths of a point, times the sum of the weights.
  errors = Criterion.all.map(it => {
    tally.contributions.at(it).units * sum - 100 * settings[Int(it)] * scores.at(it)
  })

  expect parts(tally).sum(part => part.units) == tally.total.units
  expect -sum < 2 * errors.sum() <= sum

  // Passing a hundredth from one to another never helps.
  for giver in errors {
    for taker in errors {
      expect (giver - sum).abs() + (taker + sum).abs() >= giver.abs() + taker.abs()
    }
  }
}

type Tenth = Int where 0 <= it <= 10
type Factor = Int where 2 <= it <= 10

test "multiplying all four weights changes no contribution or share" (
  scores: ByCriterion<Score>,
  settings: [Tenth; 4],
  factor: Factor,
) {
  weights = weights_of(settings[0], settings[1], settings[2], settings[3])
  if weight_sum(weights) == 0 { return }
  multiplied: Weights = by_criterion(it => weights.at(it) * factor)
  expect Tally(scores, multiplied) == Tally(scores, weights)
  for it in Criterion.all { expect share(multiplied, it) == share(weights, it) }
}
