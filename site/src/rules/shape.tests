// A rectangle 8 wide and 6 high, with a V cut halfway down from its top.
const notched: List<Point> = [
  Point { x: 0.0, y: 0.0 }, Point { x: 8.0, y: 0.0 }, Point { x: 8.0, y: 6.0 },
  Point { x: 4.0, y: 3.0 }, Point { x: 0.0, y: 6.0 },
]

expect area(notched) == 36.0
expect span(notched) == 10.0
expect width_at(notched, 1.0) == 8.0
expect width_at(notched, 4.5) == 4.0
expect width_at(notched, 7.0) == 0.0
expect contains(edges(notched), Point { x: 7.0, y: 4.5 })
expect not contains(edges(notched), Point { x: 4.0, y: 4.5 })
expect nearest_points(edges(notched), Point { x: 2.0, y: 1.0 }, 1.0) == [Point { x: 2.0, y: 0.0 }]
expect nearest_points(edges(notched), Point { x: 2.0, y: 1.0 }, 0.9).is_empty()
expect nearest_points(edges(notched), Point { x: 2.0, y: 1.0 }, 6.0).size == 5
