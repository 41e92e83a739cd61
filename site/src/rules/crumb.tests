const lively = Dough { luck: 1, rise: 105, strength: 85, sugar: 200, acid: 40, vinegar: 10 }

fn air(dough: Dough) -> F64 { Crumb(dough).bubbles.sum(it => shape.area(it)) }

test "the same dough gives the same slice, and other luck moves its bubbles" {
  expect Crumb(lively) == Crumb(lively)
  expect Crumb(lively) != Crumb(Dough { ..lively, luck: 2 })
}

test "more gas makes more air" {
  expect air(Dough { ..lively, rise: 0 }) < air(Dough { ..lively, rise: 50 }) < air(lively)
}

test "bubbles stay inside the crust, and out of each other" {
  (rise, strength, water) = (each(0, 42, 200), each(0, 100), each(300, 350, 450))
  crumb = Crumb(Dough { ..lively, rise, strength, water })
  crust = shape.edges(crumb.outline)
  for index, bubble in crumb.bubbles {
    expect bubble.all(corner => shape.contains(crust, corner))

    // The largest come first, and have the most neighbors.
    for larger in crumb.bubbles[..min(index, 25)] {
      wall = shape.edges(larger)
      expect not bubble.any(corner => shape.contains(wall, corner))
    }
  }
}

test "no dough's bubbles break through the crust" (dough: Dough) {
  set_time_limit(180s)
  crumb = Crumb(dough)
  expect not crumb.bubbles.is_empty()
  crust = shape.edges(crumb.outline)
  for bubble in crumb.bubbles { expect bubble.all(corner => shape.contains(crust, corner)) }
}
