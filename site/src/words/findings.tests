import ../rules/appraisal { appraise }
import ../rules/fixtures { brief, globe, short_street, street_with, weights_of }
import ../rules/lantern { Lantern }

fn reasons_for(candidates: [Lantern]) -> Text {
  energy_only = Brief { ..brief(), weights: weights_of(0, 50, 0, 0) }
  reasons(appraise(short_street(), candidates, energy_only), short_street())
}

test "a tie is admitted, with what settled it" {
  twin = Lantern { ..globe, name: "Twin" }
  expect reasons_for([globe, twin])
    == "It has 27.00 points out of 50, as does Twin, and is preferred only because it is listed first."
  expect reasons_for([globe, Lantern { ..twin, lumens: 5000 }])
    == "It has 27.00 points out of 50, as does Globe, and is preferred because its darkest point is brighter."
}

test "an empty appraisal says what's missing" {
  expect reasons_for([]) == "No candidates have been chosen."
  bare = street_with([])
  expect reasons(appraise(bare, [globe], brief()), bare)
    == "No columns have been entered for this street."
}
