import ../rules/fixtures { globe }

test "the colours go round every ten places, and no scheme is rose" {
  is_scheme = each(false, true)
  on_offer =
    List.filled_by(15, i => Candidate { ..Candidate.of(globe), name: "No. {i}", is_scheme })
  colours = on_offer.map(it => colour_of(it.name, on_offer))
  expect Set.of(colours).size == 10 and colours[10..] == colours[..5]
  expect colours.has(:rose) != is_scheme
}
