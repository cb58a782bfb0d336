// On the shortest plan, a metre of this street is a pixel.
fn drawn(extents: [(Int, Int)]) -> List<(F64, F64)> {
  moves = nudges(extents.map(((from, to)) => Patch { from, to }), 280)
  List.filled_by(extents.size, i => {
    (F64(extents[i].0) + moves[i].from, F64(extents[i].1) + moves[i].to)
  })
}

test "patches that can be seen are drawn as they are" {
  expect drawn([]).is_empty()
  expect drawn([(0, 6), (8, 100), (274, 280)]) == [(0.0, 6.0), (8.0, 100.0), (274.0, 280.0)]
}

test "a short patch grows about its middle, or inward from the street's end, and moves no other" {
  expect drawn([(0, 1), (20, 60), (100, 101), (279, 280)])
    == [(0.0, 6.0), (20.0, 60.0), (97.5, 103.5), (274.0, 280.0)]
}

test "close patches make room for each other" {
  expect drawn([(100, 101), (102, 103)]) == [(94.5, 100.5), (102.5, 108.5)]
  expect drawn([(0, 1), (2, 280)]) == [(0.0, 6.0), (8.0, 280.0)]
}

test "the most patches that fit stay on the plan, wherever they're bunched" {
  start = each(0, 100, 211)
  bunch = drawn(List.filled_by(35, i => (start + 2 * i, start + 2 * i + 1)))
  expect bunch[0].0 >= 0.0 and bunch[34].1 <= 280.0
}
