import ./dough { Dough }
import ./gauge { Measures }
import ./jar { Habit }
import ./kitchen { Kitchen }
import ./loaf { ProofHours, Recipe, StarterGrams }
import ./names { JarName }
import ./opening { inherited_kitchen }
import ./paste { Paste }

const sound = Measures {
  height: 99,
  air: 45,
  hole: 15,
  seam: 0,
  sourness: 50,
  vinegar: 15,
  browning: 70,
}

fn advice_for(measures: Measures, limit: Limit) -> Advice {
  Advice(Loaf {
    number: 1,
    jar: :agnes,
    hour: 0,
    paste: Paste {},
    leaders: [],
    limit,
    measures,
    recipe: Recipe { order: :country, starter: 100, hours: 6 },
    dough: Dough { seed: 1, rise: 100, strength: 80, sugar: 200, acid: 50, vinegar: 15 },
  })
}

expect advice_for(sound, :starter).headline == "Not a fault in it"

test "the advice is all about the largest fault" {
  expect advice_for(Measures { ..sound, height: 90, sourness: 88 }, :long_proof) == Advice {
    headline: "Too sour",
    evidence: "Sourness is 8.8 g/kg, and I asked for 4.0 to 6.5 g/kg.",
    remedy: "The bacteria had all night at it. Bake it sooner.",
  }
}

test "the same fault gets opposite remedies from opposite causes" {
  low = Measures { ..sound, height: 70 }
  expect advice_for(low, :short_proof).remedy.contains("for longer")
  expect advice_for(low, :long_proof).remedy.contains("sooner")
}

fn baked(take kitchen: Kitchen, name: JarName, recipe: Recipe) -> Loaf {
  kitchen.apply(:bake(name, recipe))
  kitchen.loaves.last() else panic("a loaf was just baked")
}

fn pass(edit kitchen: Kitchen, hours: Int) {
  for _ in 0..hours { kitchen.apply(:pass_hour) }
}

fn country(starter: StarterGrams, hours: ProofHours) -> Recipe {
  Recipe { order: :country, starter, hours }
}

fn judged(loaf: Loaf) -> (Text, Int) { (Advice(loaf).headline, loaf.score()) }

fn says(loaf: Loaf, words: Str) -> Bool { Advice(loaf).remedy.lower_ascii().contains(words) }

test "she asks for less of a starter that's too acid, and not for more" {
  loaf = baked(inherited_kitchen(), :clover, country(100, 12))
  expect judged(loaf) == ("Too flat", 66) and loaf.measures.height == 75
  expect says(loaf, "less starter") and not says(loaf, "more starter")
}

test "she doesn't ask for more starter than a recipe can have" {
  loaf = baked(inherited_kitchen(), :clover, country(200, 12))
  expect judged(loaf) == ("Too flat", 2) and loaf.measures.height == 54
  expect not says(loaf, "more starter") and not says(loaf, "longer")
}

test "she doesn't rule out timing for a seam that an hour less removes" {
  var kitchen = inherited_kitchen()
  kitchen.apply(:adopt(:agnes, Habit { keep: 100, flour: :rye, water: 70, routine: :daily }))
  pass(edit kitchen, 7 * 24)
  kitchen.apply(:feed(:agnes))
  pass(edit kitchen, 12)
  recipe = Recipe { order: :dark, starter: 150, hours: 8 }
  loaf = baked(kitchen, :agnes, recipe)
  expect judged(loaf) == ("Gummy at the base", 98)
  expect baked(kitchen, :agnes, Recipe { ..recipe, hours: 7 }).score() == 100
  expect says(loaf, "sooner") and not says(loaf, "timing")
}

test "she doesn't blame a jar that makes a faultless loaf two hours sooner" {
  var kitchen = inherited_kitchen()
  kitchen.apply(:adopt(:agnes, Habit { keep: 100, flour: :rye, water: 125, routine: :twice_daily }))
  pass(edit kitchen, 7 * 24)
  loaf = baked(kitchen, :agnes, country(150, 9))
  expect judged(loaf) == ("Too vinegary", 83)
  expect baked(kitchen, :agnes, country(150, 7)).score() == 100
  expect says(loaf, "sooner")
}

test "she speaks of the starter when no recipe helps" {
  loaf = baked(inherited_kitchen(), :boris, country(100, 10))
  expect judged(loaf) == ("Too flat", 15) and loaf.measures.height == 61
  expect not ["longer", "sooner", "more starter", "less starter"].any(words => says(loaf, words))
  expect says(loaf, "livelier yeast")
}

test "she steers toward the right proof from either side" {
  kitchen = inherited_kitchen()
  early = baked(kitchen, :agnes, country(100, 4))
  late = baked(kitchen, :agnes, country(100, 13))
  expect judged(early) == ("Too flat", 19) and says(early, "longer")
  expect judged(late) == ("Too pale", 80) and says(late, "sooner")
  expect judged(baked(kitchen, :agnes, country(100, 9))) == ("Not a fault in it", 100)
}
