import random
import ./crumb { outline_of }
import ./dough { Dough }

test "a rim answers just as all of its outline's edges do" (dough: Dough) {
  outline = outline_of(dough)
  (rim, all) = (Rim(outline), shape.edges(outline))
  var rng = random.new(dough.luck)
  for corner in outline {
    // These are near the crust, on either side of it, and look both within the margin and past it.
    spot = Point { x: corner.x + 16.0 * rng.float() - 8.0, y: corner.y + 16.0 * rng.float() - 8.0 }
    within = 2.0 * margin * rng.float()
    expect rim.contains(spot) == shape.contains(all, spot)
    expect rim.nearest_points(spot, within) == shape.nearest_points(all, spot, within)
  }
}
