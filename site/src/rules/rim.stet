// Finds the edges of an outline that are near a level, without looking at them all.
import ./shape { Edge, Point }

const band_height = 2.0

// Most bubbles are small, and don't look any farther than this for the crust.
const margin = 5.0

pub type Rim {
  edges: List<Edge>,
  // From y = 0 upward, the edges that come within the margin of each band.
  bands: List<List<Edge>>,
}

pub fn Rim.new(outline: [Point]) -> Rim {
  edges = shape.edges(outline)
  var bands = List<List<Edge>>()
  for edge in edges {
    (low, high) = (min(edge.from.y, edge.to.y), max(edge.from.y, edge.to.y))
    for index in band(low - margin)..=band(high + margin) {
      while bands.size <= index { bands.push([]) }
      bands[index].push(edge)
    }
  }

  Rim { edges, bands }
}

pub fn Rim.contains(self, point: Point) -> Bool { shape.contains(@near(point.y, 0.0), point) }

pub fn Rim.nearest_points(self, point: Point, within: F64) -> List<Point> {
  shape.nearest_points(@near(point.y, within), point, within)
}

// Every edge that comes `within` that distance of the level `y`, and some that don't, in order.
fn Rim.near(self, y: F64, within: F64) -> [Edge] {
  if within < margin and band(y) < @bands.size { @bands[band(y)] } else { @edges }
}

fn band(y: F64) -> Int { (y / band_height).to_int_clamped(low: 0) }
