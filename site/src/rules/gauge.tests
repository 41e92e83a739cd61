import ./shape { Point }

const plain = Dough { luck: 1, rise: 105, strength: 85, sugar: 150, acid: 42, vinegar: 7 }

fn box(left: F64, bottom: F64, width: F64, tall: F64) -> List<Point> {
  (right, top) = (left + width, bottom + tall)
  [
    Point { x: left, y: bottom },
    Point { x: right, y: bottom },
    Point { x: right, y: top },
    Point { x: left, y: top },
  ]
}

test "a slice with square holes measures as it does with a ruler" {
  // The holes are 1,200 and 25 of its 6,000 square millimeters. The small one doesn't end the seam.
  crumb = Crumb {
    outline: box(-50.0, 0.0, 100.0, 60.0),
    bubbles: [box(20.0, 4.0, 5.0, 5.0), box(-40.0, 11.0, 40.0, 30.0)],
  }

  expect Measures(plain, crumb)
    == Measures { height: 60, air: 20, hole: 50, seam: 8, sourness: 42, vinegar: 7, browning: 63 }
}

test "a half-proofed dough has tunnels, and a slack one slumps onto a seam" {
  good = measure(plain)
  young = measure(Dough { ..plain, rise: 45 })
  slack = measure(Dough { ..plain, strength: 40 })
  expect young.hole > good.hole and young.air < good.air
  expect slack.height < good.height and slack.seam > good.seam + 4
}

expect Gauge.sourness.show(42) == "4.2 g/kg" and Gauge.air.show(42) == "42%"

test "each step of water lowers any dough" (dough: Dough) {
  for water in 300..450 by 25 {
    expect height(outline_of(Dough { ..dough, water: water + 25 }))
      < height(outline_of(Dough { ..dough, water }))
  }
}

test "water widens the holes, whether a dough is young or ripe, and slack or firm" {
  dough = Dough { ..plain, rise: each(20, 45, 100, 170), strength: each(30, 60, 90) }
  holes = [300, 350, 450].map(water => measure(Dough { ..dough, water }).hole)
  expect holes[0] <= holes[1] <= holes[2] and holes[0] < holes[2]
}
