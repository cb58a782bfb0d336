// The even-odd rule, by which the browser fills the outlines.
fn encloses(outlines: [List<Point>], x: F64, y: F64) -> Bool {
  var is_inside = false
  for outline in outlines {
    for i, a in outline {
      b = outline[(i + 1) % outline.size]
      if (a.y > y) != (b.y > y) and x < a.x + (y - a.y) / (b.y - a.y) * (b.x - a.x) {
        is_inside = not is_inside
      }
    }
  }

  is_inside
}

test "an outline passes where the value would be the level" {
  grid = Grid(3, 3, (x, y) => if x == 1 and y == 1 { 4.0 } else { 0.0 })
  corners = grid.outlines(1.0).map(outline => outline.map(point => (point.x, point.y)))
  expect corners == [[(0.25, 1.0), (1.0, 0.25), (1.75, 1.0), (1.0, 1.75)]]
}

test "the outlines enclose just the samples that reach the level" (is_lit: [Bool; 30]) {
  outlines = Grid(6, 5, (x, y) => if is_lit[y * 6 + x] { 2.0 } else { 0.0 }).outlines(1.0)
  for i in 0..30 {
    expect encloses(outlines, F64(i % 6), F64(i / 6)) == is_lit[i]
  }
}
