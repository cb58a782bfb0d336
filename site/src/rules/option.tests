import ./fixtures { Sketch, brief, globe, short_street, street_with, weights_of }

test "an option's figures and scores match those worked out by hand" {
  option = assess(short_street(), globe, brief())
  expect option.darkest == 1.03 and option.at_full.average == 8.36
  expect option.figures
    == ByCriterion<Figure> { evenness: 12.3, energy: 93, cost: 1681, spill: 13.97 }
  expect option.scores == ByCriterion<Score> { evenness: 25, energy: 54, cost: 32, spill: 30 }
}

test "an option qualifies at the minimum, and not a hundredth below" {
  expect assess(short_street(), globe, Brief { ..brief(), minimum: 1.03 }).qualifies
  expect not assess(short_street(), globe, Brief { ..brief(), minimum: 1.04 }).qualifies
}

test "the minimum can be made to hold late at night too" {
  strict = Brief { ..brief(), holds_when_dimmed: true }
  option = assess(short_street(), globe, strict)
  expect option.darkest_held == 0.51 and not option.qualifies
  expect option.scores == assess(short_street(), globe, brief()).scores
}

test "nothing qualifies on a street with no columns" {
  option = assess(street_with([]), globe, Brief { ..brief(), minimum: 0.01 })
  expect not option.qualifies and option.figures.evenness == 0
}

test "the weights can't all be nothing" {
  var changed = brief()
  for criterion in Criterion.all { changed.set_weight(criterion, 0) }
  expect changed.weights == weights_of(0, 0, 0, 1)
}

test "any lantern on any street gets the energy, cost and scores that the report describes" (
  sketch: Sketch,
  sheet: Lantern,
  asked: Brief,
) {
  option = assess(sketch.street(), sheet, asked)
  kwh = F64(sheet.watts) * (2100.0 + 20.0 * F64(asked.running.dimmed_percent)) / 1000.0
  var pounds = 25.0 * (8.0 + kwh * F64(asked.running.tariff) / 100.0)
  for _ in 0..25 by sheet.life { pounds += F64(sheet.price + 90) }
  expect F64(option.figures.energy).is_near(kwh, 1e-9)
  expect F64(option.figures.cost).is_near(pounds, 0.5 + 1e-9)
  expect 0 <= option.figures.evenness <= 100

  for criterion in Criterion.all {
    scale = asked.scales.at(criterion)
    rise = F64(option.figures.at(criterion) - scale.low) / F64(scale.high - scale.low)
    share = if criterion is :evenness { rise } else { 1.0 - rise }
    expect F64(option.scores.at(criterion)).is_near(100.0 * share.clamp(0.0, 1.0), 0.5 + 1e-9)
  }
}
