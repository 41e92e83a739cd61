import random { Rng }
import ./dough { Dough, Percent }
import ./gauge { Gauge, Measures }
import ./jar { Habit, Place, Routine }
import ./kitchen { Kitchen }
import ./recipe { ProofHours, Recipe, StarterGrams }
import ./names { JarName }
import ./opening { inherited_kitchen }
import ./order { Order }
import ./paste { Flour, Paste }
import ./strain { Strain }
import ./verdict { points_lost }

const sound = Measures {
  height: 99,
  air: 45,
  hole: 15,
  seam: 0,
  sourness: 50,
  vinegar: 15,
  browning: 70,
}

fn advice_for(
  measures: Measures,
  remedy: Remedy,
  leaders: [Strain] = [],
  rise: Percent = 100,
) -> Advice {
  Advice(Loaf {
    number: 1,
    jar: :agnes,
    hour: 0,
    paste: Paste {},
    leaders,
    remedy,
    measures,
    recipe: Recipe(:country, 100, 6),
    dough: Dough { seed: 1, rise, strength: 80, sugar: 200, acid: 50, vinegar: 15 },
  })
}

expect advice_for(sound, Remedy {}).headline == "Not a fault in it"

test "the advice is all about the largest fault" {
  expect advice_for(Measures { ..sound, height: 90, sourness: 88 }, Remedy { change: :sooner })
    == Advice {
      headline: "Too sour",
      evidence: "Sourness is 8.8 g/kg, and I asked for 4.0 to 6.5 g/kg.",
      remedy: "The bacteria had all night at it. Bake it sooner.",
    }
}

fn complaint(measures: Measures) -> Text {
  advice = advice_for(measures, Remedy {})
  "{advice.headline}. {advice.evidence}"
}

test "each fault has its own headline, with the measurement that shows it" {
  expect complaint(Measures { ..sound, height: 80 })
    == "Too flat. Height is 80 mm, and I asked for at least 95 mm."
  expect complaint(Measures { ..sound, air: 30 })
    == "Too dense. Air in the crumb is 30%, and I asked for at least 42%."
  expect complaint(Measures { ..sound, hole: 31 })
    == "Too big a hole. Widest hole is 31 mm, and I asked for at most 19 mm."
  expect complaint(Measures { ..sound, seam: 7 })
    == "Gummy at the base. Gummy seam is 7 mm, and I asked for at most 2 mm."
  expect complaint(Measures { ..sound, sourness: 21 })
    == "Too bland. Sourness is 2.1 g/kg, and I asked for 4.0 to 6.5 g/kg."
  expect complaint(Measures { ..sound, sourness: 104 })
    == "Too sour. Sourness is 10.4 g/kg, and I asked for 4.0 to 6.5 g/kg."
  expect complaint(Measures { ..sound, vinegar: 3 })
    == "No bite. Vinegar is 0.3 g/kg, and I asked for 1.0 to 2.6 g/kg."
  expect complaint(Measures { ..sound, vinegar: 35 })
    == "Too vinegary. Vinegar is 3.5 g/kg, and I asked for 1.0 to 2.6 g/kg."
  expect complaint(Measures { ..sound, browning: 40 })
    == "Too pale. Crust color is 40%, and I asked for at least 55%."
}

test "the same fault gets opposite remedies from opposite causes" {
  low = Measures { ..sound, height: 70 }
  expect advice_for(low, Remedy { change: :longer }).remedy.contains("for longer")
  expect advice_for(low, Remedy { change: :sooner }).remedy.contains("sooner")
}

test "her words ask for the change that she found, and for no other" (
  fault: Fault,
  remedy: Remedy,
  bacterium: Strain?,
  rise: Percent,
) {
  words = remedy_text(fault, remedy, bacterium, rise).lower_ascii()
  for change in Change.all {
    expect words.contains(change.name.replace("_", " ")) == (remedy.change == change)
  }

  if words.contains("timing") { expect remedy.is_beyond_timing }
  expect words.contains("barely alive") == remedy.is_barely_alive
}

// A loaf whose only fault is this one.
table marred(fault: Fault) -> Measures {
  :flat      => Measures { ..sound, height: 80 }
  :dense     => Measures { ..sound, air: 30 }
  :cavernous => Measures { ..sound, hole: 31 }
  :gummy     => Measures { ..sound, seam: 7 }
  :bland     => Measures { ..sound, sourness: 21 }
  :sour      => Measures { ..sound, sourness: 104 }
  :blunt     => Measures { ..sound, vinegar: 3 }
  :vinegary  => Measures { ..sound, vinegar: 35 }
  :pale      => Measures { ..sound, browning: 40 }
}

// The strains that a sentence speaks of, where plain "rods" are either kind.
fn strains_in(sentence: Str) -> List<Strain> {
  named = Strain.all.filter(it => sentence.contains(it.label.lower_ascii()))
  if named.is_empty() and sentence.contains("rods") { [:yogurt, :vinegar] } else { named }
}

test "what she says of a strain agrees with the card's leaders" (remedy: Remedy) {
  for fault in Fault.all {
    for leader in Strain.all {
      for sentence in advice_for(marred(fault), remedy, leaders: [leader]).remedy.split('.') {
        strains = strains_in(sentence.lower_ascii())
        if strains.is_empty() { continue }
        if sentence.contains("running") or sentence.contains("lead") { expect strains.has(leader) }
        if sentence.contains("needs") { expect strains != [leader] }
      }
    }
  }
}

test "whatever the fault and the remedy, only a dough that stood 50% up is said to have risen" (
  remedy: Remedy,
  drawn: Percent,
) {
  for fault in Fault.all {
    for rise in [drawn, 49, 50] {
      words = advice_for(marred(fault), remedy, rise: rise).remedy
      expect words.contains("rose") == (rise >= 50 and words.contains("acid ate its gluten"))
    }
  }
}

fn baked(take kitchen: Kitchen, name: JarName, recipe: Recipe) -> Loaf {
  kitchen.apply(:bake(name, recipe))
  kitchen.loaves.last() else panic("a loaf was just baked")
}

fn pass(edit kitchen: Kitchen, hours: Int) {
  for _ in 0..hours { kitchen.apply(:pass_hour) }
}

fn country(starter: StarterGrams, hours: ProofHours) -> Recipe { Recipe(:country, starter, hours) }

fn judged(loaf: Loaf) -> (Text, Int) { (Advice(loaf).headline, loaf.score()) }

fn says(loaf: Loaf, words: Str) -> Bool { Advice(loaf).remedy.lower_ascii().contains(words) }

test "she asks for less of a starter that's too acid, and not for more" {
  loaf = baked(inherited_kitchen(), :clover, country(100, 12))
  expect judged(loaf) == ("Too flat", 66) and loaf.measures.height == 75
  expect says(loaf, "less starter") and not says(loaf, "more starter")
}

test "she doesn't ask for more starter than a recipe can have" {
  loaf = baked(inherited_kitchen(), :clover, country(200, 12))
  expect judged(loaf) == ("Too flat", 2) and loaf.measures.height == 54
  expect not says(loaf, "more starter") and not says(loaf, "longer")
}

test "she doesn't rule out timing for a seam that an hour less removes" {
  var kitchen = inherited_kitchen()
  kitchen.apply(:adopt(:agnes, Habit { keep: 100, flour: :rye, water: 70, routine: :daily }))
  pass(edit kitchen, 7 * 24)
  kitchen.apply(:feed(:agnes))
  pass(edit kitchen, 12)
  recipe = Recipe(:dark, 150, 8)
  loaf = baked(kitchen, :agnes, recipe)
  expect judged(loaf) == ("Gummy at the base", 98)
  expect baked(kitchen, :agnes, Recipe { ..recipe, hours: 7 }).score() == 100
  expect says(loaf, "sooner") and not says(loaf, "timing")
}

test "she doesn't blame a jar that makes a faultless loaf two hours sooner" {
  var kitchen = inherited_kitchen()
  kitchen.apply(:adopt(:agnes, Habit { keep: 100, flour: :rye, water: 125, routine: :twice_daily }))
  pass(edit kitchen, 7 * 24)
  loaf = baked(kitchen, :agnes, country(150, 9))
  expect judged(loaf) == ("Too vinegary", 83)
  expect baked(kitchen, :agnes, country(150, 7)).score() == 100
  expect says(loaf, "sooner")
}

test "she speaks of the starter when no recipe helps" {
  loaf = baked(inherited_kitchen(), :boris, country(100, 10))
  expect judged(loaf) == ("Too flat", 15) and loaf.measures.height == 61
  expect not ["longer", "sooner", "more starter", "less starter"].any(words => says(loaf, words))
  expect says(loaf, "livelier yeast")
}

test "she steers toward the right proof from either side" {
  kitchen = inherited_kitchen()
  early = baked(kitchen, :agnes, country(100, 4))
  late = baked(kitchen, :agnes, country(100, 13))
  expect judged(early) == ("Too flat", 19) and says(early, "longer")
  expect judged(late) == ("Too pale", 80) and says(late, "sooner")
  expect judged(baked(kitchen, :agnes, country(100, 9))) == ("Not a fault in it", 100)
}

test "she asks for more starter only while the jar has more" {
  var kitchen = inherited_kitchen()
  recipe = Recipe(:dairy, 119, 8)
  expect says(baked(kitchen, :boris, recipe), "more starter")
  kitchen.apply(:discard(:boris, 250 - 119))
  expect not says(baked(kitchen, :boris, recipe), "more starter")
}

test "she doesn't send you for vinegar rods when they lead the loaf" {
  var kitchen = inherited_kitchen()
  pass(edit kitchen, 12)
  loaf = baked(kitchen, :agnes, Recipe(:harbor, 100, 11))
  expect judged(loaf).0 == "No bite" and loaf.leaders == [:humble, :vinegar]
  expect not says(loaf, "needs") and says(loaf, "stiff paste")
}

test "she doesn't blame rods for a jar that beads lead" {
  loaf = baked(inherited_kitchen(), :agnes, Recipe(:nursery, 40, 11))
  expect judged(loaf).0 == "Too sour" and loaf.leaders == [:humble, :pioneer]
  expect not says(loaf, "rods") and says(loaf, "keep less")
}

fn nursery(hours: ProofHours) -> Recipe { Recipe(:nursery, 100, hours) }

// What the rows of a loaf's card lose in all, which can be over 100.
fn lost(loaf: Loaf) -> Int {
  Gauge.all.sum(row => points_lost(loaf.recipe.order, loaf.measures, row))
}

test "she suggests no recipe for a loaf that scores 0, if each that's taller loses more" {
  loaf = baked(inherited_kitchen(), :boris, nursery(9))
  expect judged(loaf) == ("Too flat", 0) and lost(loaf) == 136
  expect lost(baked(inherited_kitchen(), :boris, nursery(10))) == 145
  expect not ["longer", "sooner", "more starter", "less starter"].any(words => says(loaf, words))
  expect says(loaf, "livelier yeast")
}

test "she asks for a longer proof of a loaf that scores 0 only while that loses no more" {
  early = baked(inherited_kitchen(), :boris, nursery(5))
  later = baked(inherited_kitchen(), :boris, nursery(6))
  expect lost(early) == 109 and lost(later) == 108 and later.measures.height > early.measures.height
  expect says(early, "longer")
  expect not says(later, "longer")
}

test "she doesn't say that a dough rose when it hardly did" {
  loaf = baked(inherited_kitchen(), :clover, Recipe(:dark, 200, 16))
  expect judged(loaf).0 == "Too dense" and loaf.dough.rise == 22
  expect Advice(loaf).remedy == "The acid ate its gluten. Bake it sooner."
}

test "she does say that a dough rose when it stood well above its start" {
  loaf = baked(inherited_kitchen(), :clover, country(100, 16))
  expect judged(loaf) == ("Too flat", 35) and loaf.dough.rise == 85
  expect Advice(loaf).remedy == "It rose, and then the acid ate its gluten. Bake it sooner."
}

fn draw(edit rng: Rng, least: Int, most: Int) -> Int { least + rng.below(most - least + 1) }

fn one_of<T: Copy>(edit rng: Rng, choices: [T]) -> T { choices[rng.below(choices.size)] }

// Keeps a jar to some habit for up to a week, and may leave it with too little for some recipes.
fn drawn_kitchen(edit rng: Rng, name: JarName) -> Kitchen {
  var kitchen = inherited_kitchen()
  kitchen.apply(:move(name, one_of(edit rng, Place.all)))
  kitchen.apply(:adopt(name, Habit {
    keep: draw(edit rng, 0, 100),
    flour: one_of(edit rng, Flour.all),
    flour_grams: draw(edit rng, 10, 125),
    water: draw(edit rng, 10, 125),
    routine: one_of(edit rng, Routine.all),
  }))

  pass(edit kitchen, draw(edit rng, 0, 7 * 24))
  if rng.below(3) == 0 {
    kitchen.apply(:discard(name, draw(edit rng, 0, kitchen.jar(name).batch.weight() - 20)))
  }

  kitchen
}

// This reads her words and follows them, as someone would with Undo. It draws from a seed, since
// generated numbers lean to the ends of their ranges, where few loaves are near a rosette.
test "whatever she says of the recipe is borne out by baking it" (seed: Int) {
  set_time_limit(180s)
  var rng = random.new(seed)
  name = one_of(edit rng, JarName.all)
  kitchen = drawn_kitchen(edit rng, name)
  most = min(kitchen.jar(name).batch.weight(), 200)
  (order, grams, hours) =
    (one_of(edit rng, Order.all), draw(edit rng, 20, most), draw(edit rng, 2, 16))
  recipe = Recipe(order, grams, hours)
  proofs = List.filled_by(15, index => baked(kitchen, name, Recipe { ..recipe, hours: index + 2 }))

  for loaf in proofs {
    fault = loaf.largest_fault() else continue
    longer = proofs.filter(it => it.recipe.hours > loaf.recipe.hours and is_better(it, loaf))
    sooner = proofs.filter(it => it.recipe.hours < loaf.recipe.hours and is_better(it, loaf))
    if says(loaf, "longer") { expect not longer.is_empty() }
    if says(loaf, "sooner") { expect not sooner.is_empty() }
    if says(loaf, "timing") { expect proofs.all(it => fault.size(order, it.measures) > 0) }
    if (longer + sooner).any(it => it.score() >= 95) {
      expect (says(loaf, "longer") and longer.any(it => it.score() >= 95))
        or (says(loaf, "sooner") and sooner.any(it => it.score() >= 95))
    }
  }

  // There are too many weights to try them for every proof.
  mine = proofs[hours - 2]
  if says(mine, "more starter") { expect some_weight_helps(kitchen, mine, grams + 1, most) }
  if says(mine, "less starter") { expect some_weight_helps(kitchen, mine, 20, grams - 1) }
  half = max(grams / 2, 20)
  if not proofs.any(it => is_better(it, mine)) and some_weight_helps(kitchen, mine, half, half) {
    expect says(mine, "less starter")
  }
}

fn is_better(other: Loaf, mine: Loaf) -> Bool {
  fault = mine.largest_fault() else return false
  order = mine.recipe.order
  fault.size(order, other.measures) < fault.size(order, mine.measures) and lost(other) <= lost(mine)
}

fn some_weight_helps(kitchen: Kitchen, mine: Loaf, least: Int, most: Int) -> Bool {
  for starter in least..=most {
    if is_better(baked(kitchen, mine.jar, Recipe { ..mine.recipe, starter }), mine) { return true }
  }

  false
}
