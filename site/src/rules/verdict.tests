// Each of these is right on a limit for a country loaf.
const borderline = Measures {
  height: 95,
  air: 42,
  hole: 19,
  seam: 2,
  sourness: 65,
  vinegar: 10,
  browning: 55,
}

test "a loaf that's right on its limits has no fault" {
  expect largest_fault(:country, borderline) is none
  expect score(:country, borderline) == 100
}

test "the largest fault is the one that costs most, and not the one that misses by most units" {
  measures = Measures { ..borderline, height: 85, hole: 24 }
  expect points_lost(:country, measures, :height) == 9
  expect points_lost(:country, measures, :hole) == 10
  expect largest_fault(:country, measures) == :cavernous
  expect score(:country, measures) == 81
}

test "a miss of ten units costs each fault its own points, and costs no other fault any" {
  (fault, measures, points) = each(
    (Fault.flat, Measures { ..borderline, height: 85 }, 9),
    (Fault.dense, Measures { ..borderline, air: 32 }, 12),
    (Fault.cavernous, Measures { ..borderline, hole: 29 }, 20),
    (Fault.gummy, Measures { ..borderline, seam: 12 }, 15),
    (Fault.bland, Measures { ..borderline, sourness: 30 }, 7),
    (Fault.sour, Measures { ..borderline, sourness: 75 }, 7),
    (Fault.blunt, Measures { ..borderline, vinegar: 0 }, 10),
    (Fault.vinegary, Measures { ..borderline, vinegar: 36 }, 10),
    (Fault.pale, Measures { ..borderline, browning: 45 }, 7),
  )
  expect fault.size(:country, measures) == points and score(:country, measures) == 100 - points
}

test "the smallest miss is still a fault, and a tie goes to the first" {
  expect largest_fault(:country, Measures { ..borderline, browning: 54 }) == :pale
  expect largest_fault(:country, Measures { ..borderline, browning: 54, height: 94 }) == :flat
}

test "a tie of every row goes down the card, as each in turn is mended" {
  // Each of these costs 6 points, with the acids either both short or both over.
  (sourness, vinegar) = each((32, 4), (73, 32))
  var measures = Measures {
    height: 89,
    air: 37,
    hole: 22,
    seam: 6,
    sourness,
    vinegar,
    browning: 47,
  }

  expect Gauge.all.all(gauge => points_lost(:country, measures, gauge) == 6)
  expect largest_fault(:country, measures) == :flat
  measures.height = 95
  expect largest_fault(:country, measures) == :dense
  measures.air = 42
  expect largest_fault(:country, measures) == :cavernous
  measures.hole = 19
  expect largest_fault(:country, measures) == :gummy
  measures.seam = 2
  expect largest_fault(:country, measures) is some(:bland | :sour)
  measures.sourness = 50
  expect largest_fault(:country, measures) is some(:blunt | :vinegary)
  measures.vinegar = 15
  expect largest_fault(:country, measures) == :pale
}

test "one customer's sour is another's bland" {
  measures = Measures { ..borderline, height: 115, air: 50, sourness: 50, vinegar: 5 }
  expect largest_fault(:nursery, measures) == :sour
  expect largest_fault(:dairy, measures) == :bland
}

expect score(:country, Measures { ..borderline, height: 0, air: 0 }) == 0
