import ./fixtures { Sketch, globe, left, right, street_with }
import ./lantern { DimmedPercent, Lantern }
import ./light { all_working }

// The globe puts 3600 / π × 36 / d⁴ lux on ground that's d metres from it.
test "each metre is read at its darkest, and rounded down" {
  survey = Survey(street_with([left(50.5)]), Candidate.of(globe), all_working)
  expect survey.left.size == 100 and survey.right.size == 100
  expect survey.left[50] == 25.78  // d² is 36 + 4.
  expect survey.right[50] == 4.12  // d² is 36 + 64, which gives 4.1253.
  expect survey.right[60] == 1.03  // d² is 36 + 64 + 100.
  expect survey.darkest() == 0

  // The nearest window is 4.5 m below and 4.5 m behind, so it gets 3600 / π × ½ / 40.5.
  expect survey.brightest_window == 14.15
}

test "a reading that equals the minimum isn't dark" {
  survey = Survey {
    left: [0.99, 0.5, 1, 0.2, 3],
    right: [2, 2, 2, 2, 0.1],
    average: 1,
    brightest_window: 0,
  }

  expect survey.patches(:left, 1) == [Patch { from: 0, to: 2 }, Patch { from: 3, to: 4 }]
  expect survey.patches(:right, 1) == [Patch { from: 4, to: 5 }]
  expect survey.darkest() == 0.1 and survey.dark_metres(1) == 4
}

test "the patches add up to the dark metres" (near: List<u8>, far: List<u8>, least: u8) {
  survey = Survey {
    left: near.map(n => Lux.units(n)),
    right: far.map(n => Lux.units(n)),
    average: 1,
    brightest_window: 0,
  }

  minimum = Lux.units(least)
  expect survey.all_patches(minimum).sum(patch => patch.length()) == survey.dark_metres(minimum)
}

test "the worst lamp to lose is the one that stands alone" {
  street = street_with([left(20), left(22), right(70)])
  expect worst_failure(street, Candidate.of(globe), 1)?.column == right(70)
  expect worst_failure(street_with([]), Candidate.of(globe), 1) is none
}

// The report's assumptions, worked out afresh. Undoing the optic's stretch gives a place in a round
// pool, where the inverse square and cosine laws apply. `depth` is measured back from the kerb.
fn plain_lux(street: Street, lantern: Lantern, side: Side, along: F64, depth: F64) -> F64 {
  height = F64(street.layout.column_height)
  thinning = F64(lantern.reach_along) * F64(lantern.reach_across + lantern.reach_behind) / 2.0
  street.columns.sum(column => {
    x = (along - F64(column.position)) / F64(lantern.reach_along)
    y = if column.side == side {
      depth / F64(lantern.reach_behind)
    } else {
      (F64(street.layout.road) + depth) / F64(lantern.reach_across)
    }

    distance = (x * x + y * y + height * height).sqrt()
    cosine = height / distance
    candela = 0.8 * F64(lantern.lumens) / 3.141592653589793 * cosine
    candela * cosine / (distance * distance) / thinning
  })
}

test "any street's readings and average match a plain model" (sketch: Sketch, lantern: Lantern) {
  street = sketch.street()
  survey = Survey(street, Candidate.of(lantern), all_working)
  (length, width) = (street.layout.length, F64(street.layout.pavement))
  depths = [0.0, width / 2.0, width]
  var total = 0.0
  for side in Side.all {
    for metre in 0..length {
      var spots = depths.map(depth => plain_lux(street, lantern, side, F64(metre) + 0.5, depth))
      total += spots.sum()

      // The ends count towards a metre's level, but not towards the average.
      for depth in depths {
        if metre == 0 { spots.push(plain_lux(street, lantern, side, 0.0, depth)) }
        if metre + 1 == length {
          spots.push(plain_lux(street, lantern, side, F64(length), depth))
        }
      }

      lux = F64(if side is :left { survey.left[metre] } else { survey.right[metre] })
      expect spots.all(spot => lux <= spot + 1e-9) and spots.any(spot => spot < lux + 0.01 + 1e-9)
    }
  }

  expect F64(survey.average).is_near(total / F64(6 * length), 0.005 + 1e-9)
}

test "on any night, no point across either end of a pavement is darker than its metre's level" (
  sketch: Sketch,
  lantern: Lantern,
  output_percent: DimmedPercent,
  lamp: fixtures.Sixths,
) {
  street = sketch.street()
  night = Night { output_percent, failed: street.column_numbered(lamp) }
  survey = Survey(street, Candidate.of(lantern), night)
  var working = copy street
  if night.failed is some(column) { working.remove(column) }

  (length, width) = (Int(street.layout.length), F64(street.layout.pavement))
  for side in Side.all {
    levels = if side is :left { survey.left } else { survey.right }
    for (metre, end) in [(0, 0), (length - 1, length)] {
      for tenths in 0..=10 {
        lux = plain_lux(working, lantern, side, F64(end), width * F64(tenths) / 10.0)
        expect F64(levels[metre]) <= lux * F64(output_percent) / 100.0 + 1e-9
      }
    }
  }
}

test "spill is the most light on any metre of either row of houses" (
  sketch: Sketch,
  lantern: Lantern,
) {
  (street, layout) = (sketch.street(), sketch.layout)
  lighting = Lighting(street, Candidate.of(lantern), all_working)
  front = F64(layout.road) / 2.0 + F64(layout.pavement + layout.garden)
  var most = 0.0
  for metre in 0..layout.length {
    for across in [-front, front] {
      most = max(most, lighting.on_window(F64(metre) + 0.5, across))
    }
  }

  expect F64(Survey(street, Candidate.of(lantern), all_working).brightest_window)
    .is_near(most, 0.005 + 1e-9)
}

test "a dark metre at either end of either pavement is found" {
  // The far corner's d² is 36 + 64 + 400, which gives 0.165 lux. The next metre has 0.21.
  (column, side, from) = each(
    (left(0), Side.right, 19),
    (left(20), Side.right, 0),
    (right(0), Side.left, 19),
    (right(20), Side.left, 0),
  )

  var street = Street("Short Street", Layout { ..fixtures.layout, length: 20 })
  street.add(column)
  survey = Survey(street, Candidate.of(globe), all_working)
  expect survey.darkest() == 0.16 and survey.dark_metres(0.2) == 1
  expect survey.patches(side, 0.2) == [Patch { from, to: from + 1 }]
}

fn is_nowhere_brighter(survey: Survey, than: Survey) -> Bool {
  (readings, others) = (survey.left + survey.right, than.left + than.right)
  survey.average <= than.average
    and survey.brightest_window <= than.brightest_window
    and every metre in 0..others.size { readings[metre] <= others[metre] }
}

test "neither dimming nor a failed lamp brightens any reading" (
  sketch: Sketch,
  lantern: Lantern,
  outputs: (DimmedPercent, DimmedPercent),
) {
  street = sketch.street()
  (low, high) = (min(outputs.0, outputs.1), max(outputs.0, outputs.1))
  working = Survey(street, Candidate.of(lantern), Night { output_percent: high })
  expect is_nowhere_brighter(working, Survey(street, Candidate.of(lantern), all_working))
  for failed in street.columns {
    out = Survey(street, Candidate.of(lantern), Night { output_percent: high, failed })
    expect is_nowhere_brighter(out, working)
    expect is_nowhere_brighter(
      Survey(street, Candidate.of(lantern), Night { output_percent: low, failed }),
      out,
    )
  }
}

test "a street with a lamp out is lit as if that column weren't there" (
  sketch: Sketch,
  lantern: Lantern,
  output_percent: DimmedPercent,
) {
  street = sketch.street()
  for index, column in street.in_order() {
    var without = copy street
    without.remove(column)
    night = Night { output_percent, failed: street.column_numbered(index + 1) }
    expect Survey(street, Candidate.of(lantern), night)
      == Survey(without, Candidate.of(lantern), Night { output_percent })
  }
}
