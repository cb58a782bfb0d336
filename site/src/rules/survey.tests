import ./fixtures { globe, left, right, street_with }
import ./light { all_working }

// The globe puts 3600 / π × 36 / d⁴ lux on ground that's d metres from it.
test "each metre is read at its darkest, and rounded down" {
  survey = Survey(street_with([left(50.5)]), globe, all_working)
  expect survey.left.size == 100 and survey.right.size == 100
  expect survey.left[50] == 25.78  // d² is 36 + 4.
  expect survey.right[50] == 4.12  // d² is 36 + 64, which gives 4.1253.
  expect survey.right[60] == 1.03  // d² is 36 + 64 + 100.
  expect survey.darkest() == 0

  // The nearest window is 4.5 m below and 4.5 m behind, so it gets 3600 / π × ½ / 40.5.
  expect survey.brightest_window == 14.15
}

test "a reading that equals the minimum isn't dark" {
  survey = Survey {
    left: [0.99, 0.5, 1, 0.2, 3],
    right: [2, 2, 2, 2, 0.1],
    average: 1,
    brightest_window: 0,
  }

  expect survey.patches(:left, 1) == [Patch { from: 0, to: 2 }, Patch { from: 3, to: 4 }]
  expect survey.patches(:right, 1) == [Patch { from: 4, to: 5 }]
  expect survey.darkest() == 0.1 and survey.dark_metres(1) == 4
}

test "the patches add up to the dark metres" (near: List<u8>, far: List<u8>, least: u8) {
  survey = Survey {
    left: near.map(n => Lux.units(n)),
    right: far.map(n => Lux.units(n)),
    average: 1,
    brightest_window: 0,
  }

  minimum = Lux.units(least)
  expect survey.all_patches(minimum).sum(patch => patch.length()) == survey.dark_metres(minimum)
}

test "the worst lamp to lose is the one that stands alone" {
  street = street_with([left(20), left(22), right(70)])
  expect worst_failure(street, globe, 1)?.column == right(70)
  expect worst_failure(street_with([]), globe, 1) is none
}
