// Traces lines of equal value through a grid of samples, by marching squares.

pub data Point { x: F64, y: F64 }

pub type Grid { width: Int, height: Int, values: List<F64> }

pub fn Grid.new(width: Int, height: Int, value_at: fn(Int, Int) -> F64) -> Grid {
  Grid {
    width,
    height,
    values: List.filled_by(width * height, i => value_at(i % width, i / width)),
  }
}

// Everything beyond the grid counts as zero, which closes the outlines that reach its edge.
fn Grid.at(self, x: Int, y: Int) -> F64 {
  if 0 <= x < @width and 0 <= y < @height { @values[y * @width + x] } else { 0.0 }
}

// A sample that's inside an outline, and the step from it to a neighbour that's outside.
data Crossing { x: Int, y: Int, dx: Int, dy: Int }

// The closed outlines of the parts that reach `level`, and of any holes in them.
pub fn Grid.outlines(self, level: F64) -> List<List<Point>> {
  require level > 0.0

  var outlines = List<List<Point>>(), is_traced = List.filled(@values.size, false)
  for i, value in @values {
    if value < level or is_traced[i] { continue }
    start = Crossing { x: i % @width, y: i / @width, dx: -1, dy: 0 }
    if @at(start.x - 1, start.y) < level { outlines.push(@follow(start, level, edit is_traced)) }
  }

  outlines
}

// Goes once round an outline, and marks each sample from which it could be started again.
fn Grid.follow(self, start: Crossing, level: F64, edit is_traced: List<Bool>) -> List<Point> {
  var points = List<Point>(), crossing = start
  loop {
    if crossing.dx == -1 { is_traced[crossing.y * @width + crossing.x] = true }
    points.push(@point_on(crossing, level))
    crossing = @next(crossing, level)
    if crossing == start { return points }
  }
}

// The outline turns a corner, goes straight on or turns the other way.
fn Grid.next(self, crossing: Crossing, level: F64) -> Crossing {
  Crossing { x, y, dx, dy } = crossing
  (ahead_x, ahead_y) = (x - dy, y + dx)
  if @at(ahead_x, ahead_y) < level {
    Crossing { x, y, dx: -dy, dy: dx }
  } else if @at(ahead_x + dx, ahead_y + dy) < level {
    Crossing { x: ahead_x, y: ahead_y, dx, dy }
  } else {
    Crossing { x: ahead_x + dx, y: ahead_y + dy, dx: dy, dy: -dx }
  }
}

fn Grid.point_on(self, crossing: Crossing, level: F64) -> Point {
  Crossing { x, y, dx, dy } = crossing
  share = (@at(x, y) - level) / (@at(x, y) - @at(x + dx, y + dy))
  Point { x: F64(x) + F64(dx) * share, y: F64(y) + F64(dy) * share }
}
