import ./fixtures { pass }
import ./jar { Habit, Place }
import ./kitchen { Kitchen }
import ./gauge { Gauge }
import ./opening { inherited_kitchen }
import ./order { Order }
import ./recipe { WarmHours }

// Starts a jar on rye, and then keeps to a habit for ten days.
fn raised(place: Place, habit: Habit) -> Batch {
  var kitchen = Kitchen()
  kitchen.apply(:adopt(:agnes, Habit { flour: :rye, routine: :daily }))
  kitchen.apply(:feed(:agnes))
  pass(edit kitchen, 72)
  kitchen.apply(:move(:agnes, place))
  kitchen.apply(:adopt(:agnes, habit))
  pass(edit kitchen, 240)
  kitchen.jar(:agnes).batch
}

fn loaf_of(starter: Batch, order: Order, warm_hours: WarmHours) -> Loaf {
  bake(starter, Recipe(order, 150, warm_hours), 1, 1, :agnes, 0)
}

test "each order can be won by following its hint" {
  often = Habit { routine: :twice_daily }
  mixed = raised(:window, Habit { flour: :wheat, routine: :daily })
  expect loaf_of(mixed, :country, 6).score() >= 95
  expect loaf_of(raised(:window, Habit { ..often, keep: 10 }), :nursery, 6).score() >= 95
  expect loaf_of(raised(:hearth, Habit { ..often, keep: 10 }), :dairy, 8).score() >= 95
  expect loaf_of(raised(:window, Habit { ..often, water: 70 }), :harbor, 9).score() >= 95
  expect loaf_of(raised(:window, Habit { ..often, flour: :rye }), :dark, 8).score() >= 95
}

test "95 wins a rosette, and 94 doesn't" {
  var loaf = loaf_of(raised(:window, Habit { flour: :wheat, routine: :daily }), :country, 6)
  loaf.measures = Measures {
    height: 90,
    air: 45,
    hole: 15,
    seam: 0,
    sourness: 50,
    vinegar: 15,
    browning: 70,
  }

  expect loaf.score() == 95 and loaf.has_rosette()
  loaf.measures.height = 89
  expect loaf.score() == 94 and not loaf.has_rosette()
}

test "no proof makes the wrong culture win" {
  sharp = raised(:window, Habit { keep: 100, routine: :twice_daily })
  expect loaf_of(sharp, each(:nursery, :dairy), each(3, 6, 9)).score() < 80
}

test "a sparse starter's loaf is led only by what's left in it" {
  var starter = Batch {}
  starter.feed(:rye, 100, 100, 0)

  // It has a few pioneer beads, a few more vinegar rods, and no yeast.
  starter.culture = starter.culture.recounted([0, 0, 0, 4000, 0, 5000])
  expect starter.is_sparse() and loaf_of(starter, :country, 6).leaders == [:vinegar]
}

test "a dead starter's loaf has no leader, no gas and no acid, whatever the bakery's flour" {
  var starter = Batch {}
  starter.stir_in(Paste { white: 100, water: 100 })
  usual = Recipe(each(:country, :dark), 150, 16, cold_hours: each(0, 48))
  loaf = bake(starter, Recipe { ..usual, wheat: each(0, 200) }, 1, 1, :agnes, 0)
  expect loaf.leaders.is_empty() and loaf.dough.rise == 0 and loaf.dough.acid == 0
}

test "a loaf knows whether its proof or its starter held it back" {
  lively = raised(:window, Habit { flour: :wheat, routine: :daily })
  expect loaf_of(lively, :country, 3).remedy.suggestion?.change is some(:warm(4..=16))
  expect loaf_of(lively, :country, 16).remedy.suggestion?.change is some(:warm(2..=15))
  expect loaf_of(raised(:hearth, Habit { routine: :by_hand }), :country, 6).remedy.is_barely_alive
  sluggish = raised(:cellar, Habit { flour: :rye, routine: :daily })
  expect loaf_of(sluggish, :country, 8).remedy.is_beyond_timing
}

// A new kitchen's first loaf, as its height, air, hole, seam, sourness, vinegar and color.
fn card(name: JarName, recipe: Recipe) -> List<Int> {
  loaf = bake(inherited_kitchen().jar(name).batch, recipe, 1, 1, name, 0)
  Gauge.all.map(row => Int(loaf.measures.on(row)))
}

test "a usual recipe measures as it did before there was a choice" {
  expect card(:agnes, Recipe(:country, 20, 2)) == [50, 7, 5, 13, 1, 0, 90]
  expect card(:agnes, Recipe(:country, 100, 9)) == [113, 51, 17, 0, 42, 14, 64]
  expect card(:agnes, Recipe(:harbor, 200, 16)) == [82, 43, 16, 0, 66, 24, 0]
  expect card(:agnes, Recipe(:dark, 130, 7)) == [83, 42, 14, 0, 30, 9, 80]
  expect card(:boris, Recipe(:nursery, 75, 11)) == [61, 23, 18, 6, 83, 40, 80]
  expect card(:boris, Recipe(:dark, 100, 8)) == [52, 16, 13, 9, 49, 24, 88]
  expect card(:clover, Recipe(:dairy, 50, 16)) == [88, 44, 15, 1, 85, 4, 62]
  expect card(:clover, Recipe(:dark, 200, 5)) == [46, 8, 6, 15, 43, 1, 87]
}

test "a day in the cold ripens a short proof, and two days flatten it" {
  expect card(:agnes, Recipe(:country, 100, 6, cold_hours: 24)) == [97, 45, 14, 0, 50, 21, 68]
  expect card(:agnes, Recipe(:country, 100, 6, cold_hours: 48))[0] == 79
}

test "more water bakes a lower loaf with a wider hole" {
  cards = [300, 350, 450].map(water => card(:agnes, Recipe(:country, 100, 9, water: water)))
  (heights, holes) = (cards.map(it => it[0]), cards.map(it => it[2]))
  expect heights[0] > heights[1] > heights[2] and heights[0] - heights[2] >= 12
  expect holes[0] < holes[1] < holes[2] and holes[2] - holes[0] >= 5
}
