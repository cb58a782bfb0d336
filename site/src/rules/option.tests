import ./criteria { Criterion }
import ./fixtures {
  Blend, Sketch, brief, globe, left, mixed, right, short_street, street_with, weights_of,
}
import ./street { Metres }

test "an option's figures and scores match those worked out by hand" {
  option = assess(short_street(), Candidate.of(globe), brief())
  expect option.darkest == 1.03 and option.at_full.average == 8.36
  expect option.figures
    == ByCriterion<Figure> { evenness: 12.3, energy: 93, cost: 1681, spill: 13.97 }
  expect option.scores == ByCriterion<Score> { evenness: 25, energy: 54, cost: 32, spill: 30 }
}

test "an option qualifies at the minimum, and not a hundredth below" {
  expect assess(short_street(), Candidate.of(globe), Brief { ..brief(), minimum: 1.03 }).qualifies
  expect not assess(short_street(), Candidate.of(globe), Brief {
    ..brief(),
    minimum: 1.04,
  }).qualifies
}

test "the minimum can be made to hold late at night too" {
  strict = Brief { ..brief(), holds_when_dimmed: true }
  option = assess(short_street(), Candidate.of(globe), strict)
  expect option.darkest_held == 0.51 and not option.qualifies
  expect option.scores == assess(short_street(), Candidate.of(globe), brief()).scores
}

test "nothing qualifies on a street with no columns" {
  option = assess(street_with([]), Candidate.of(globe), Brief { ..brief(), minimum: 0.01 })
  expect not option.qualifies and option.figures.evenness == 0
}

test "the weights can't all be nothing" {
  var changed = brief()
  for criterion in Criterion.all { changed.set_weight(criterion, 0) }
  expect changed.weights == weights_of(0, 0, 0, 1)
}

test "any lantern on any street gets the energy, cost and scores that the report describes" (
  sketch: Sketch,
  sheet: Lantern,
  asked: Brief,
) {
  option = assess(sketch.street(), Candidate.of(sheet), asked)
  kwh = F64(sheet.watts) * (2100.0 + 20.0 * F64(asked.running.dimmed_percent)) / 1000.0
  var pounds = 25.0 * (8.0 + kwh * F64(asked.running.tariff) / 100.0)
  for _ in 0..25 by sheet.life { pounds += F64(sheet.price + 90) }
  expect F64(option.figures.energy).is_near(kwh, 1e-9)
  expect F64(option.figures.cost).is_near(pounds, 0.5 + 1e-9)
  expect 0 <= option.figures.evenness <= 100

  for criterion in Criterion.all {
    scale = asked.scales.at(criterion)
    rise = F64(option.figures.at(criterion) - scale.low) / F64(scale.high - scale.low)
    share = if criterion is :evenness { rise } else { 1.0 - rise }
    expect F64(option.scores.at(criterion)).is_near(100.0 * share.clamp(0.0, 1.0), 0.5 + 1e-9)
  }
}

test "a mean that ends in a half goes up, and the street's figures don't use it" {
  // At 11% late at night, a watt takes 2.32 kWh a year.
  asked = Brief { ..brief(), running: Running { dimmed_percent: 11, tariff: 0 } }
  street = street_with(List.filled_by(16, i => left(Metres(i))))
  candidate = mixed(globe, [(left(3), Lantern { ..globe, watts: 31, price: 218 })])
  option = assess(street, candidate, asked)

  // The means are 69.745 kWh and £1,101.50.
  expect (option.figures.energy, option.figures.cost) == (69.75, 1102)
  expect option.street_energy == 1115.92 and option.street_cost.total() == 17_624
}

test "a scheme with no columns is scored on its main lantern" {
  option = assess(street_with([]), mixed(globe, []), brief())
  expect (option.figures.energy, option.figures.cost) == (93, 1681)
}

test "any scheme is scored on its columns' mean, and costs their sum" (
  sketch: Sketch,
  blend: Blend,
  asked: Brief,
) {
  street = sketch.street()
  option = assess(street, blend.on(street), asked)
  sheets = List.filled_by(street.columns.size, entry => blend.lantern_of(entry))
  alone = sheets.map(sheet => assess(short_street(), Candidate.of(sheet), asked))
  expect option.street_energy == alone.sum(it => it.figures.energy)
  expect option.street_cost.lanterns == alone.sum(it => it.street_cost.lanterns)
  expect option.street_cost.electricity == alone.sum(it => it.street_cost.electricity)
  expect option.street_cost.upkeep == 200 * alone.size
  if alone.is_empty() { return }

  count = F64(alone.size)
  expect F64(option.figures.energy.units) == (F64(option.street_energy.units) / count + 0.5).floor()
  expect F64(option.figures.cost) == (alone.sum(it => F64(it.figures.cost)) / count + 0.5).floor()
}

test "a scheme with one lantern on every column is that lantern, whatever its main one" {
  columns = [left(10), right(45), left(80)]
  (street, unused) = (street_with(columns), Lantern { ..globe, lumens: 900, watts: 7 })
  throughout = assess(street, mixed(unused, columns.map(column => (column, globe))), brief())
  alone = assess(street, Candidate.of(globe), brief())
  expect Option { ..throughout, name: alone.name, candidate: alone.candidate } == alone
}
