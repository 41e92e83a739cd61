// Plane geometry. A shape is a list of its corners, in order.
pub data Point { x: F64, y: F64 }

pub fn Point.distance(self, other: Point) -> F64 {
  (dx, dy) = (other.x - @x, other.y - @y)
  (dx * dx + dy * dy).sqrt()
}

pub fn Point.halfway(self, other: Point) -> Point {
  Point { x: (@x + other.x) / 2.0, y: (@y + other.y) / 2.0 }
}

pub fn area(shape: [Point]) -> F64 {
  var twice = 0.0
  for index, from in shape {
    to = shape[(index + 1) % shape.size]
    twice += from.x * to.y - to.x * from.y
  }

  twice.abs() / 2.0
}

// The greatest distance between two of its corners.
pub fn span(shape: [Point]) -> F64 {
  var widest = 0.0
  for index, from in shape {
    for to in shape[..index] { widest = max(widest, from.distance(to)) }
  }

  widest
}

pub data Edge { from: Point, to: Point }

pub fn edges(shape: [Point]) -> List<Edge> {
  List.filled_by(shape.size, index => Edge {
    from: shape[index],
    to: shape[(index + 1) % shape.size],
  })
}

fn crosses(from: Point, to: Point, y: F64) -> Bool { (from.y > y) != (to.y > y) }

// Where an edge that crosses the level line at `y` does so.
fn crossing(from: Point, to: Point, y: F64) -> F64 {
  from.x + (to.x - from.x) * (y - from.y) / (to.y - from.y)
}

// Where its edges cross the level line at `y`, from left to right.
fn crossings(shape: [Point], y: F64) -> List<F64> {
  var found = List<F64>()
  for index, from in shape {
    to = shape[(index + 1) % shape.size]
    if crosses(from, to, y) { found.push(crossing(from, to, y)) }
  }

  found.sort_with((a, b) => a < b)
  found
}

// It needs only those of a shape's edges that are level with the point.
pub fn contains(sides: [Edge], point: Point) -> Bool {
  y = point.y
  sides.count(it => crosses(it.from, it.to, y) and crossing(it.from, it.to, y) < point.x) % 2 == 1
}

// How much of the level line at `y` is inside it.
pub fn width_at(shape: [Point], y: F64) -> F64 {
  xs = crossings(shape, y)
  var width = 0.0
  for index in 1..xs.size by 2 { width += xs[index] - xs[index - 1] }
  width
}

// The point on each edge that's nearest to `point`, if it's `within` that distance.
pub fn nearest_points(sides: [Edge], point: Point, within: F64) -> List<Point> {
  var found = List<Point>()
  for side in sides {
    (from, to) = (side.from, side.to)
    if min(from.x, to.x) > point.x + within or max(from.x, to.x) < point.x - within { continue }
    if min(from.y, to.y) > point.y + within or max(from.y, to.y) < point.y - within { continue }
    (dx, dy) = (to.x - from.x, to.y - from.y)
    along = ((point.x - from.x) * dx + (point.y - from.y) * dy) / (dx * dx + dy * dy)
    nearest = Point {
      x: from.x + dx * along.clamp(0.0, 1.0),
      y: from.y + dy * along.clamp(0.0, 1.0),
    }

    if nearest.distance(point) <= within { found.push(nearest) }
  }

  found
}
