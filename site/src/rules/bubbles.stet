// Packs bubbles into an outline, and lets them swell until they press against each other.
import math { pi, tau }
import random { Rng }
import ./grid { Grid }
import ./rim { Rim }
import ./shape { Point }

// Lengths here are in millimeters.
pub const crust_thickness = 3.0
const wall_thickness = 0.45

// A wall that's this many radii from a bubble's center is too far off to stop it.
const farthest_wall = 3.0

const tries_for_a_place = 60

// A bubble before it has swelled. `stretch` is how many times longer it would like to be than wide.
pub data Pocket { radius: F64, stretch: F64, lowest: F64 }

data Placed { center: Point, pocket: Pocket }

// Something flat that a bubble can't swell past. The normal has length 1, and points at it.
data Wall { normal: Point, distance: F64 }

// Returns each bubble's shape. The pockets come largest first, and one that finds no room is lost.
pub fn blow(outline: [Point], pockets: [Pocket], edit rng: Rng) -> List<List<Point>> {
  rim = Rim(outline)
  var placed = List<Placed>(), crowd = Grid.around(outline), neighbors = Grid.around(outline)
  for pocket in pockets {
    center = find_place(rim, placed, crowd, pocket, edit rng) else continue

    // No later bubble is larger, so none that's farther off than these is in its way, or shares a
    // wall with it.
    crowd.add(placed.size, center, 2.0 * pocket.radius + wall_thickness)
    neighbors.add(placed.size, center, 2.0 * farthest_wall * pocket.radius + wall_thickness)
    placed.push(Placed { center, pocket })
  }

  walls = walls_around(placed, neighbors, rim)
  List.filled_by(placed.size, index => swell(placed[index], walls[index], edit rng))
}

fn find_place(rim: Rim, placed: [Placed], grid: Grid, pocket: Pocket, edit rng: Rng) -> Point? {
  for _ in 0..tries_for_a_place {
    spot = Point { x: (2.0 * rng.float() - 1.0) * grid.right, y: rng.float() * grid.top }
    is_free = spot.y - pocket.radius >= pocket.lowest
      and grid.near(spot).all(index => placed[index].leaves_room(spot, pocket.radius))
      and rim.contains(spot)
      and rim.nearest_points(spot, within: pocket.radius + crust_thickness).is_empty()
    if is_free { return spot }
  }

  none
}

fn Placed.leaves_room(self, spot: Point, radius: F64) -> Bool {
  @center.distance(spot) > 0.9 * (@pocket.radius + radius) + wall_thickness
}

fn walls_around(placed: [Placed], grid: Grid, rim: Rim) -> List<List<Wall>> {
  var walls = List.filled(placed.size, List<Wall>())
  for later, bubble in placed {
    for earlier in grid.near(bubble.center) {
      if earlier >= later { break }
      if wall_between(bubble, placed[earlier]) is some(wall) { walls[later].push(wall) }
      if wall_between(placed[earlier], bubble) is some(wall) { walls[earlier].push(wall) }
    }
  }

  for index, bubble in placed {
    (center, within) = (bubble.center, farthest_wall * bubble.pocket.radius + crust_thickness)
    for edge in rim.nearest_points(center, within) {
      walls[index].push(wall_toward(center, edge, center.distance(edge) - crust_thickness))
    }
  }

  walls
}

// Two neighbors share the gap between them by their sizes, so they can never overlap.
fn wall_between(bubble: Placed, other: Placed) -> Wall? {
  (center, radius) = (bubble.center, bubble.pocket.radius)
  share = (center.distance(other.center) - wall_thickness) * radius / (radius + other.pocket.radius)
  if share < farthest_wall * radius { wall_toward(center, other.center, share) } else { none }
}

fn wall_toward(from: Point, to: Point, distance: F64) -> Wall {
  gap = from.distance(to)
  Wall { normal: Point { x: (to.x - from.x) / gap, y: (to.y - from.y) / gap }, distance }
}

fn swell(bubble: Placed, walls: [Wall], edit rng: Rng) -> List<Point> {
  (center, pocket) = (bubble.center, bubble.pocket)

  // The oven pulls each bubble away from the middle of the base.
  tilt = (center.y + 25.0).atan2(center.x) + 0.45 * rng.normal()
  dent = rng.float() * pi
  corners = (8.0 + 3.0 * pocket.radius).to_int_clamped(8, 22)

  List.filled_by(corners, index => {
    angle = tau * F64(index) / F64(corners)
    oval = pocket.stretch.pow(0.5 * (2.0 * (angle - tilt)).cos())
    wanted = 1.15 * pocket.radius * oval * (1.0 + 0.1 * (3.0 * (angle + dent)).sin())
    (dx, dy) = (angle.cos(), angle.sin())
    length = reach(dx, dy, wanted, walls)
    Point { x: center.x + length * dx, y: center.y + length * dy }
  })
}

fn reach(dx: F64, dy: F64, wanted: F64, walls: [Wall]) -> F64 {
  var length = wanted
  for wall in walls {
    approach = dx * wall.normal.x + dy * wall.normal.y
    if approach * length > wall.distance { length = wall.distance / approach }
  }

  length
}
