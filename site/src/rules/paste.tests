test "a scoop has its share of each ingredient" {
  var paste = Paste { white: 60, wheat: 30, rye: 10, water: 100 }
  expect paste.scoop(20) == Paste { white: 6, wheat: 3, rye: 1, water: 10 }
  expect paste == Paste { white: 54, wheat: 27, rye: 9, water: 90 }
}

test "shares that would all round up still make an exact scoop" {
  var paste = Paste { white: 1, wheat: 1, rye: 1, water: 1 }
  expect paste.scoop(2) == Paste { wheat: 1, water: 1 }
  expect paste == Paste { white: 1, rye: 1 }
}

test "three roundings the same way put a flour nearly a gram and a half from its share" {
  // The wheat's share is 49.52 g.
  var paste = Paste { white: 1, wheat: 101, rye: 1, water: 52 }
  expect paste.scoop(76) == Paste { wheat: 51, water: 25 }
}

test "any scoop can be stirred back in" (white: u8, wheat: u8, rye: u8, water: u8, wanted: u16) {
  before = Paste { white, wheat, rye, water }
  var paste = copy before
  scoop = paste.scoop(min(Int(wanted), before.weight()))
  paste.add(scoop)
  expect paste == before
}

expect Paste { white: 30, rye: 10, water: 99 }.average(it => if it == :rye { 1.0 } else { 0.0 })
  == 0.25

expect Paste { water: 1 }.average(_ => 1.0) == 0.0

test "hydration counts every flour, and a half goes up" {
  expect Paste { white: 350, wheat: 200, rye: 50, water: 525 }.hydration_percent() == 88
  expect Paste { white: 350, wheat: 200, rye: 50, water: 524 }.hydration_percent() == 87
  expect Paste { white: 600, water: 435 }.hydration_percent() == 73
}
