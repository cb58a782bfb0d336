import ./fixtures { brief, globe, scored, short_street, weights_of }

const candle = Lantern { ..globe, name: "Candle", lumens: 1000, watts: 5, price: 10 }
const thrifty = Lantern { ..globe, name: "Thrifty", watts: 20 }

test "the highest score isn't recommended if it's too dark" {
  appraisal = appraise(short_street(), [candle, globe, thrifty], brief())
  totals = appraisal.options.map(option => appraisal.tally(option).total)
  expect totals[0] > totals[2] > totals[1]
  expect appraisal.recommended()?.name == "Thrifty"
  expect appraisal.options.map(option => appraisal.place_of(option)) == [none, 2, 1]
}

test "nothing is recommended from no candidates, or from dark ones" {
  expect appraise(short_street(), [], brief()).leader is none
  expect appraise(short_street(), [candle], brief()).leader is none
}

test "a tie goes to the brighter option, and then to the first" {
  even = weights_of(25, 25, 25, 25)
  (a, b) = (scored(10, 20, 30, 40), scored(40, 30, 20, 10))
  expect find_leader([a, b], even) == 0
  expect find_leader([a, Option { ..b, darkest: 2 }], even) == 1
}

test "the recommended option is the one that's ranked first" (picks: List<(Bool, Bool)>) {
  // There are few kinds of lantern here, so that ties are common.
  lanterns = List.filled_by(min(picks.size, 6), i => Lantern {
    ..globe,
    name: "No. {i}",
    lumens: if picks[i].0 { 4500 } else { 1000 },
    watts: if picks[i].1 { 30 } else { 20 },
  })

  appraisal = appraise(short_street(), lanterns, brief())
  expect appraisal.recommended()?.name == appraisal.ranking().first()?.name
}
