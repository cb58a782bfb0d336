import ./fixtures { Blend, Sketch, globe, left, right, street_with }

const shaped = Lantern { ..globe, reach_along: 2.5, reach_across: 1.5, reach_behind: 0.5 }

// The globe gives out 3,600 maintained lumens, and a diffuse source has 1/π candela for each.
const globe_candela = 3600.0 / pi

test "a round pool follows the inverse square and cosine laws" {
  lighting = Lighting(street_with([left(50)]), Candidate.of(globe), all_working)
  expect lighting.on_ground(50.0, -3.0).is_near(globe_candela / 36.0, 1e-9)

  // This point is 8 m from the foot of a 6 m column, so it's 10 m from the lamp.
  expect lighting.on_ground(58.0, -3.0).is_near(globe_candela * 0.6 * 0.6 / 100.0, 1e-9)

  // This window is 4.5 m below the lamp and 6 m behind it, so it's 7.5 m away.
  expect lighting.on_window(50.0, -9.0).is_near(globe_candela * 0.6 * 0.8 / 56.25, 1e-9)
}

test "the light falls to a quarter at each reach, whichever side the column is on" {
  column = each(left(50), right(50))
  lighting = Lighting(street_with([column]), Candidate.of(shaped), all_working)
  outward = column.side.sign
  quarter = lighting.on_ground(50.0, 3.0 * outward) / 4.0
  expect lighting.on_ground(65.0, 3.0 * outward).is_near(quarter, 1e-9)
  expect lighting.on_ground(50.0, 6.0 * outward).is_near(quarter, 1e-9)
  expect lighting.on_ground(50.0, -6.0 * outward).is_near(quarter, 1e-9)
}

test "optics move light about, and never make more of it" {
  lighting = Lighting(street_with([left(0)]), Candidate.of(shaped), all_working)
  var lumens = 0.0
  for along in -400..400 {
    for across in -200..200 { lumens += lighting.on_ground(F64(along), F64(across)) }
  }

  expect lumens.is_near(3600.0, 10.0)
}

test "dimming scales the light, and a failed lamp gives none" {
  night = Night { output_percent: 40, failed: right(20) }
  tried = Lighting(street_with([left(20), right(20)]), Candidate.of(shaped), night)
  alone = Lighting(street_with([left(20)]), Candidate.of(shaped), all_working)
  expect tried.on_ground(25.0, 4.0).is_near(alone.on_ground(25.0, 4.0) * 0.4, 1e-9)
}

test "a scheme's light is the sum of what each column would give alone with its own lantern" (
  sketch: Sketch,
  blend: Blend,
  lamp: fixtures.Sixths,
  place: (u8, i8),
) {
  street = sketch.street()
  night = Night { output_percent: 60, failed: street.column_numbered(lamp) }
  (along, across) = (F64(place.0), F64(place.1) / 8.0)
  var ground = 0.0, window = 0.0
  for entry, column in street.columns {
    var alone = Street("Alone", street.layout)
    alone.add(column)
    lighting = Lighting(alone, Candidate.of(blend.lantern_of(entry)), night)
    ground += lighting.on_ground(along, across)
    window += lighting.on_window(along, across)
  }

  together = Lighting(street, blend.on(street), night)
  expect together.on_ground(along, across).is_near(ground, 1e-9)
  expect together.on_window(along, across).is_near(window, 1e-9)
}
