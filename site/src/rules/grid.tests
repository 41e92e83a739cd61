// These run past the grid's edges, and often land on a cell's.
fn point(at: (i8, i8)) -> Point { Point { x: F64(at.0) / 4.0, y: F64(at.1) / 4.0 } }

test "no circle that covers a point is missed" (circles: List<((i8, i8), u8)>, at: (i8, i8)) {
  var grid = Grid.around([Point { x: -20.0, y: 0.0 }, Point { x: 15.0, y: 22.0 }])
  var covering = List<Int>()
  for number, (center, quarters) in circles {
    radius = F64(quarters) / 4.0
    grid.add(number, point(center), radius)
    if point(center).distance(point(at)) <= radius { covering.push(number) }
  }

  expect grid.near(point(at)).filter(number => covering.has(number)) == covering
}
