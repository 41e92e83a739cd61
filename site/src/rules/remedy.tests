// Her search for a better recipe, on real loaves. Her wording is tested in advice.tests.
import random { Rng }
import ./advice { Advice }
import ./fixtures { baked, draw, drawn_habit, judged, one_of, pass, says }
import ./gauge { Gauge }
import ./jar { Habit, Place }
import ./kitchen { Kitchen }
import ./names { JarName }
import ./opening { inherited_kitchen }
import ./order { Order }
import ./recipe { Recipe, StarterGrams }
import ./verdict { points_lost }

fn country(starter: StarterGrams, warm_hours: WarmHours) -> Recipe {
  Recipe(:country, starter, warm_hours)
}

test "she asks for less of a starter that's too acid, and not for more" {
  loaf = baked(inherited_kitchen(), :clover, country(100, 12))
  expect judged(loaf) == ("Too flat", 66) and loaf.measures.height == 75
  expect says(loaf, "try 50 g of starter, for a score of 88.")
}

test "she doesn't ask for more starter than a recipe can have" {
  loaf = baked(inherited_kitchen(), :clover, country(200, 12))
  expect judged(loaf) == ("Too flat", 2) and loaf.measures.height == 54
  expect says(loaf, "try 100 g of starter, for a score of 66.")
}

test "she doesn't rule out timing for a seam that an hour less removes" {
  var kitchen = inherited_kitchen()
  kitchen.apply(:adopt(:agnes, Habit { keep: 100, flour: :rye, water: 70, routine: :daily }))
  pass(edit kitchen, 7 * 24)
  kitchen.apply(:feed(:agnes))
  pass(edit kitchen, 12)
  recipe = Recipe(:dark, 150, 8)
  loaf = baked(kitchen, :agnes, recipe)
  expect judged(loaf) == ("Gummy at the base", 98)
  expect baked(kitchen, :agnes, Recipe { ..recipe, warm_hours: 7 }).score() == 100
  expect says(loaf, "try a warm proof of 7 h, for a score of 100.") and not says(loaf, "timing")
}

test "she doesn't blame a jar that makes a faultless loaf two hours sooner" {
  var kitchen = inherited_kitchen()
  kitchen.apply(:adopt(:agnes, Habit { keep: 100, flour: :rye, water: 125, routine: :twice_daily }))
  pass(edit kitchen, 7 * 24)
  loaf = baked(kitchen, :agnes, country(150, 9))
  expect judged(loaf) == ("Too vinegary", 83)
  expect baked(kitchen, :agnes, country(150, 7)).score() == 100
  expect says(loaf, "try a warm proof of 7 h, for a score of 100.")
}

test "she speaks of the starter when no recipe helps" {
  loaf = baked(inherited_kitchen(), :boris, country(100, 10))
  expect judged(loaf) == ("Too flat", 15) and loaf.measures.height == 61
  expect not says(loaf, "try") and says(loaf, "livelier yeast")
}

test "she steers toward the right proof from either side" {
  kitchen = inherited_kitchen()
  early = baked(kitchen, :agnes, country(100, 4))
  late = baked(kitchen, :agnes, country(100, 13))
  expect judged(early) == ("Too flat", 19) and says(early, "a warm proof of 9 h")
  expect judged(late) == ("Too pale", 80) and says(late, "a warm proof of 10 h")
  expect judged(baked(kitchen, :agnes, country(100, 9))) == ("Not a fault in it", 100)
}

test "she asks for more starter only while the jar has more" {
  var kitchen = inherited_kitchen()
  recipe = Recipe(:nursery, 30, 6)
  expect says(baked(kitchen, :agnes, recipe), "try 200 g of starter")
  kitchen.apply(:discard(:agnes, 250 - 199))
  expect says(baked(kitchen, :agnes, recipe), "try 199 g of starter")
  kitchen.apply(:discard(:agnes, 199 - 30))
  expect not says(baked(kitchen, :agnes, recipe), "g of starter")
}

fn nursery(warm_hours: WarmHours) -> Recipe { Recipe(:nursery, 100, warm_hours) }

// What the rows of a loaf's card lose in all, which can be over 100.
fn lost(loaf: Loaf) -> Int {
  Gauge.all.sum(row => points_lost(loaf.recipe.order, loaf.measures, row))
}

test "she suggests no recipe for a loaf that scores 0, if each that's taller loses more" {
  loaf = baked(inherited_kitchen(), :boris, nursery(9))
  expect judged(loaf) == ("Too flat", 0) and lost(loaf) == 136
  expect lost(baked(inherited_kitchen(), :boris, nursery(10))) == 145
  expect not says(loaf, "try") and says(loaf, "livelier yeast")
}

test "she asks for a longer proof of a loaf that scores 0 only while that loses less" {
  early = baked(inherited_kitchen(), :boris, nursery(5))
  later = baked(inherited_kitchen(), :boris, nursery(6))
  expect lost(early) == 109 and lost(later) == 108 and later.measures.height > early.measures.height
  expect Advice(early).remedy.ends_with("Try a cold proof of 4 h.")
  expect not says(later, "try")
}

fn agnes(warm_hours: WarmHours, cold_hours: ColdHours) -> Loaf {
  baked(inherited_kitchen(), :agnes, Recipe(:country, 100, warm_hours, cold_hours: cold_hours))
}

test "a tie goes to the warm proof before the cold, and then to the smaller change" {
  expect judged(agnes(6, 0)) == ("Too bland", 76) and agnes(6, 0).paste.hydration_percent() == 73
  expect [agnes(9, 0), agnes(10, 0), agnes(6, 16)].all(it => lost(it) == 0)
  expect Advice(agnes(6, 0)).remedy.ends_with("Try a warm proof of 9 h, for a score of 100.")
  expect [agnes(6, 24), agnes(6, 20)].all(it => lost(it) == 0)
  expect Advice(agnes(6, 48)).remedy.ends_with("Try a cold proof of 24 h, for a score of 100.")
}

test "she doesn't rule out timing for a loaf that only the cold makes faultless" {
  recipe = Recipe(:dark, 50, 3)
  loaf = baked(inherited_kitchen(), :boris, recipe)
  expect judged(loaf) == ("Too bland", 0)
  expect Advice(loaf).remedy == "Sourness takes time. Try a cold proof of 36 h, for a score of 100."
  for warm_hours in 2..=16 {
    expect baked(inherited_kitchen(), :boris, Recipe { ..recipe, warm_hours }).score() < 100
  }
}

test "she names a weight that loses less than a proof that would help" {
  loaf = baked(inherited_kitchen(), :clover, Recipe(:dairy, 50, 16))
  sooner = baked(inherited_kitchen(), :clover, Recipe(:dairy, 50, 14))
  expect judged(loaf) == ("Too flat", 89)
  expect sooner.measures.height > loaf.measures.height and lost(sooner) < lost(loaf)
  expect Advice(loaf).remedy.ends_with("Try 25 g of starter, for a score of 100.")
  expect not says(loaf, "proof")
}

test "she names the nearest amount of water that closes a wet dough's holes" {
  loaf = baked(inherited_kitchen(), :agnes, Recipe(:country, 100, 9, water: 450))
  expect judged(loaf).0 == "Too big a hole"
  expect Advice(loaf).remedy
    == "The wetter a dough, the wider its holes. Try 375 g of water, for a score of 100."
}

test "she names neither of two recipes that only trade one fault for another" {
  recipe = Recipe(:dairy, 100, 10, water: 325)
  warm = baked(inherited_kitchen(), :agnes, recipe)
  chilled = baked(inherited_kitchen(), :agnes, Recipe { ..recipe, cold_hours: 4 })
  expect judged(warm) == ("Too bland", 78) and judged(chilled) == ("Too vinegary", 78)
  expect Advice(warm).remedy == "It needs more rods, and they like acid. Keep more at each feeding."
  expect Advice(chilled).remedy
    == "Vinegar comes from cool, stiff jars. Keep yours warmer and wetter."
}

test "when no amount helps, she names the usual flour and leaves a good starter alone" {
  usual = Recipe(:country, 100, 9, water: 300)
  loaf = baked(inherited_kitchen(), :agnes, Recipe { ..usual, rye: 500 })
  expect judged(loaf) == ("Too flat", 60)
  expect Advice(loaf).remedy == "Timing won’t mend this. Try all white flour, for a score of 100."
  expect baked(inherited_kitchen(), :agnes, usual).score() == 100
}

test "a Dark rye's usual flour keeps its rye" {
  usual = Recipe(:dark, 200, 10, water: 375)
  loaf = baked(inherited_kitchen(), :boris, Recipe { ..usual, rye: 475 })
  expect judged(loaf) == ("Too dense", 35)
  expect Advice(loaf).remedy == "Try 300 g of rye and the rest white, for a score of 43."
  expect baked(inherited_kitchen(), :boris, usual).score() == 43
}

test "she still speaks of the starter when the usual flour would do worse" {
  usual = Recipe(:country, 20, 16, water: 450)
  loaf = baked(inherited_kitchen(), :boris, Recipe { ..usual, wheat: 125 })
  expect judged(loaf) == ("Too flat", 13) and baked(inherited_kitchen(), :boris, usual).score() == 4
  expect Advice(loaf).remedy
    == "Timing won’t mend this. It needs a starter with livelier yeast. Feed yours often, and keep it out of the cold."
}

// Keeps a jar to some habit for up to a week, and may leave it with too little for some recipes.
fn kitchen_to_bake_from(edit rng: Rng, name: JarName) -> Kitchen {
  var kitchen = inherited_kitchen()
  kitchen.apply(:move(name, one_of(edit rng, Place.all)))
  kitchen.apply(:adopt(name, drawn_habit(edit rng)))
  pass(edit kitchen, draw(edit rng, 0, 7 * 24))
  if rng.below(3) == 0 {
    kitchen.apply(:discard(name, draw(edit rng, 0, kitchen.jar(name).batch.weight() - 20)))
  }

  kitchen
}

fn drawn_recipe(edit rng: Rng, most: Int) -> Recipe {
  usual = Recipe(one_of(edit rng, Order.all), draw(edit rng, 20, most), draw(edit rng, 2, 16))
  if rng.below(3) == 0 { return usual }
  wheat = 25 * draw(edit rng, 0, usual.white() / 25)
  Recipe {
    ..usual,
    wheat,
    rye: usual.rye + 25 * draw(edit rng, 0, (usual.white() - wheat) / 25),
    water: 25 * draw(edit rng, 12, 18),
    cold_hours: 4 * draw(edit rng, 0, 12),
  }
}

// Each recipe that she tries, with her words for it, in the order that settles a tie.
fn rivals(mine: Recipe, most: Int) -> List<(Recipe, Text)> {
  half = max(mine.starter / 2, 20)
  weights = [half, (half + mine.starter) / 2, (most + mine.starter) / 2, most]
  var found = List<(Recipe, Text)>()
  for warm_hours in nearest_first(List.filled_by(15, it => 2 + it), mine.warm_hours) {
    found.push((Recipe { ..mine, warm_hours }, "a warm proof of {warm_hours} h"))
  }

  for cold_hours in nearest_first(List.filled_by(13, it => 4 * it), mine.cold_hours) {
    words: Text = if cold_hours == 0 { "no cold proof" } else { "a cold proof of {cold_hours} h" }
    found.push((Recipe { ..mine, cold_hours }, words))
  }

  for starter in nearest_first(weights, mine.starter) {
    found.push((Recipe { ..mine, starter }, "{starter} g of starter"))
  }

  for water in nearest_first([300, 325, 350, 375, 400, 425, 450], mine.water) {
    found.push((Recipe { ..mine, water }, "{water} g of water"))
  }

  found
}

fn nearest_first(amounts: [Int], now: Int) -> List<Int> {
  amounts.sorted_by(it => ((it - now).abs(), it))
}

// This slices every recipe, and then follows her words as someone would with Undo. It draws from a
// seed, since generated numbers lean to the ends of their ranges, where few loaves are near a
// rosette.
test "whatever she says of the recipe is borne out by baking it" (seed: Int) {
  set_time_limit(180s)
  var rng = random.new(seed)
  name = one_of(edit rng, JarName.all)
  kitchen = kitchen_to_bake_from(edit rng, name)
  most = min(kitchen.jar(name).batch.weight(), 200)
  mine = baked(kitchen, name, drawn_recipe(edit rng, most))
  fault = mine.largest_fault() else return
  order = mine.recipe.order

  var best: (Recipe, Text)? = none, fewest = lost(mine)
  for (recipe, words) in rivals(mine.recipe, most) {
    other = Loaf { ..mine, measures: measure(proofed(kitchen.jar(name).batch, recipe, 1)) }
    left = fault.size(order, other.measures)
    if says(mine, "timing") and words.contains("proof") { expect left > 0 }
    if left < fault.size(order, mine.measures) and lost(other) < fewest {
      (best, fewest) = (some((recipe, words)), lost(other))
    }
  }

  if best is none {
    usual = Recipe { ..mine.recipe, wheat: 0, rye: if order == :dark { 300 } else { 0 } }
    other = Loaf { ..mine, measures: measure(proofed(kitchen.jar(name).batch, usual, 1)) }
    if fault.size(order, other.measures) < fault.size(order, mine.measures)
        and lost(other) < fewest {
      words = if order == :dark { "300 g of rye and the rest white" } else { "all white flour" }
      best = (usual, words)
    }
  }

  if best is some((recipe, words)) {
    score = baked(kitchen, name, recipe).score()
    promise: Text = if score > 0 { ", for a score of {score}" } else { "" }
    expect Advice(mine).remedy.ends_with("Try {words}{promise}.")
  } else {
    expect not says(mine, "try")
  }
}
