// Packs bubbles into an outline, and lets them swell until they press against each other.
import math { pi, tau }
import random { Rng }
import ./shape { Point }

// Lengths here are in millimeters.
pub const crust_thickness = 3.0
const wall_thickness = 0.45

const tries_for_a_place = 60

// A bubble before it has swelled. `stretch` is how many times longer it would like to be than wide.
pub data Pocket { radius: F64, stretch: F64, lowest: F64 }

data Placed { center: Point, pocket: Pocket }

// Something flat that a bubble can't swell past. The normal has length 1, and points at it.
data Wall { normal: Point, distance: F64 }

// Returns each bubble's shape. The pockets come largest first, and one that finds no room is lost.
pub fn blow(outline: [Point], pockets: [Pocket], edit rng: Rng) -> List<List<Point>> {
  var placed = List<Placed>()
  for pocket in pockets {
    center = find_place(outline, placed, pocket, edit rng) else continue
    placed.push(Placed { center, pocket })
  }

  placed.map(bubble => swell(bubble, walls_around(bubble, placed, outline), edit rng))
}

fn find_place(outline: [Point], placed: [Placed], pocket: Pocket, edit rng: Rng) -> Point? {
  var right = 0.0, top = 0.0
  for corner in outline {
    (right, top) = (max(right, corner.x.abs()), max(top, corner.y))
  }

  for _ in 0..tries_for_a_place {
    spot = Point { x: (2.0 * rng.float() - 1.0) * right, y: rng.float() * top }
    is_free = spot.y - pocket.radius >= pocket.lowest
      and placed.all(
        it => it.center.distance(spot) > 0.9 * (it.pocket.radius + pocket.radius) + wall_thickness
      )
      and shape.contains(outline, spot)
      and shape.nearest_points(outline, spot)
        .all(edge => edge.distance(spot) > pocket.radius + crust_thickness)
    if is_free { return spot }
  }

  none
}

// Two neighbors share the gap between them by their sizes, so they can never overlap.
fn walls_around(bubble: Placed, placed: [Placed], outline: [Point]) -> List<Wall> {
  (center, radius) = (bubble.center, bubble.pocket.radius)
  var walls = List<Wall>()
  for other in placed {
    gap = center.distance(other.center)
    share = (gap - wall_thickness) * radius / (radius + other.pocket.radius)
    if gap > 0.0 and share < 3.0 * radius { walls.push(wall_toward(center, other.center, share)) }
  }

  for edge in shape.nearest_points(outline, center) {
    room = center.distance(edge) - crust_thickness
    if room < 3.0 * radius { walls.push(wall_toward(center, edge, room)) }
  }

  walls
}

fn wall_toward(from: Point, to: Point, distance: F64) -> Wall {
  gap = from.distance(to)
  Wall { normal: Point { x: (to.x - from.x) / gap, y: (to.y - from.y) / gap }, distance }
}

fn swell(bubble: Placed, walls: [Wall], edit rng: Rng) -> List<Point> {
  (center, pocket) = (bubble.center, bubble.pocket)

  // The oven pulls each bubble away from the middle of the base.
  tilt = (center.y + 25.0).atan2(center.x) + 0.45 * rng.normal()
  dent = rng.float() * pi
  corners = (8.0 + 3.0 * pocket.radius).to_int_clamped(8, 22)

  List.filled_by(corners, index => {
    angle = tau * F64(index) / F64(corners)
    oval = pocket.stretch.pow(0.5 * (2.0 * (angle - tilt)).cos())
    wanted = 1.15 * pocket.radius * oval * (1.0 + 0.1 * (3.0 * (angle + dent)).sin())
    center.toward(angle, reach(angle, wanted, walls))
  })
}

fn reach(angle: F64, wanted: F64, walls: [Wall]) -> F64 {
  (dx, dy) = (angle.cos(), angle.sin())
  var length = wanted
  for wall in walls {
    approach = dx * wall.normal.x + dy * wall.normal.y
    if approach * length > wall.distance { length = wall.distance / approach }
  }

  length
}
