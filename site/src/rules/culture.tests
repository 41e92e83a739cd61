fn seeded(flour: Flour) -> Culture {
  var culture = Culture()
  culture.seed(flour, 10, 3)
  culture
}

fn residents(culture: Culture) -> List<Strain> { Strain.all.filter(it => culture.has(it)) }

expect residents(seeded(:white)) == [:bakers, :pioneer, :yogurt]
expect residents(seeded(:wheat)) == [:bakers, :humble, :pioneer, :yogurt]
expect residents(seeded(:rye)) == [:humble, :cellar, :pioneer, :vinegar]

test "a scoop takes its share of the cells" {
  var culture = seeded(:rye)
  scoop = culture.scoop(4, 20)
  expect scoop.cells(:vinegar) == 300 and culture.cells(:vinegar) == 1200
}

test "a newcomer remembers its parent jar, and a resident keeps its origin" {
  var culture = seeded(:white)
  culture.absorb(seeded(:rye), :boris, 9)
  expect culture.colonies.get(:vinegar)?.origin == Origin { flour: :rye, hour: 9, parent: :boris }
  expect culture.colonies.get(:pioneer)?.origin == Origin { flour: :white, hour: 3 }
  expect culture.cells(:pioneer) == 3000
}

test "a recount can end a strain, but can't begin one" {
  expect residents(seeded(:white).recounted([0, 5, 5, 5, 5, 5])) == [:pioneer, :yogurt]
}
