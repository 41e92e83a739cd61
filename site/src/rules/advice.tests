// Her wording. Which change she names is tested in remedy.tests.
import ./dough { Dough, Percent }
import ./fixtures { baked, judged, pass, says }
import ./old_loaf { Direction }
import ./opening { inherited_kitchen }
import ./paste { Paste }
import ./recipe { Recipe }
import ./remedy { Remedy }

const sound = Measures {
  height: 99,
  air: 45,
  hole: 15,
  seam: 0,
  sourness: 50,
  vinegar: 15,
  browning: 70,
}

fn advice_for(
  measures: Measures,
  remedy: Remedy,
  leaders: [Strain] = [],
  rise: Percent = 100,
) -> Advice {
  Advice(Loaf {
    number: 1,
    jar: :agnes,
    hour: 0,
    paste: Paste {},
    leaders,
    remedy,
    measures,
    recipe: Recipe(:country, 100, 6, cold_hours: 12),
    dough: Dough { luck: 1, rise, strength: 80, sugar: 200, acid: 50, vinegar: 15 },
  })
}

fn naming(change: Change, score: Int = 90) -> Remedy {
  Remedy { suggestion: Suggestion { change, score } }
}

expect advice_for(sound, Remedy {}).headline == "Not a fault in it"

test "the advice is all about the largest fault" {
  expect advice_for(Measures { ..sound, height: 90, sourness: 88 }, naming(:warm(4))) == Advice {
    headline: "Too sour",
    evidence: "Sourness is 8.8 g/kg, and I asked for 4.0 to 6.5 g/kg.",
    remedy: "The bacteria had too long at it. Try a warm proof of 4 h, for a score of 90.",
  }
}

fn complaint(measures: Measures) -> Text {
  advice = advice_for(measures, Remedy {})
  "{advice.headline}. {advice.evidence}"
}

test "each fault has its own headline, with the measurement that shows it" {
  expect complaint(Measures { ..sound, height: 80 })
    == "Too flat. Height is 80 mm, and I asked for at least 95 mm."
  expect complaint(Measures { ..sound, air: 30 })
    == "Too dense. Air in the crumb is 30%, and I asked for at least 42%."
  expect complaint(Measures { ..sound, hole: 31 })
    == "Too big a hole. Widest hole is 31 mm, and I asked for at most 19 mm."
  expect complaint(Measures { ..sound, seam: 7 })
    == "Gummy at the base. Gummy seam is 7 mm, and I asked for at most 2 mm."
  expect complaint(Measures { ..sound, sourness: 21 })
    == "Too bland. Sourness is 2.1 g/kg, and I asked for 4.0 to 6.5 g/kg."
  expect complaint(Measures { ..sound, sourness: 104 })
    == "Too sour. Sourness is 10.4 g/kg, and I asked for 4.0 to 6.5 g/kg."
  expect complaint(Measures { ..sound, vinegar: 3 })
    == "No bite. Vinegar is 0.3 g/kg, and I asked for 1.0 to 2.6 g/kg."
  expect complaint(Measures { ..sound, vinegar: 35 })
    == "Too vinegary. Vinegar is 3.5 g/kg, and I asked for 1.0 to 2.6 g/kg."
  expect complaint(Measures { ..sound, browning: 40 })
    == "Too pale. Crust color is 40%, and I asked for at least 55%."
}

test "the same fault gets opposite causes from opposite changes" {
  expect advice_for(marred(:flat), naming(each(:warm(7), :cold(16)))).remedy
    .contains("more to give")
  expect advice_for(marred(:flat), naming(each(:warm(5), :cold(8)))).remedy.contains("acid ate")
}

fn ending(change: Change, score: Int) -> Text {
  "Try {advice_for(marred(:pale), naming(change, score)).remedy.cut_text("Try ").1 else ""}"
}

test "each change has its own form of words, which leaves out a score of 0" {
  expect ending(:warm(9), 100) == "Try a warm proof of 9 h, for a score of 100."
  expect ending(:cold(36), 57) == "Try a cold proof of 36 h, for a score of 57."
  expect ending(:cold(0), 1) == "Try no cold proof, for a score of 1."
  expect ending(:starter(25), 100) == "Try 25 g of starter, for a score of 100."
  expect ending(:water(400), 96) == "Try 400 g of water, for a score of 96."
  expect ending(:water(400), 0) == "Try 400 g of water."
  expect ending(:usual_flour, 100) == "Try all white flour, for a score of 100."
  expect ending(:usual_flour, 0) == "Try all white flour."
}

test "her words ask for the change that she found, and for no other" (
  fault: Fault,
  remedy: Remedy,
  leaders: List<Strain>,
  rise: Percent,
) {
  said = advice_for(marred(fault), remedy, leaders, rise).remedy
  words = said.lower_ascii()
  for direction in Direction.all {
    expect words.contains(direction.name.replace("_", " "))
      == (remedy.old_direction == direction and remedy.suggestion is none)
  }

  if remedy.suggestion is some(named) {
    cause =
      said.strip_suffix(suggestion_text(named, :country)) else panic("it ends with the change")
    expect not ["try", "use ", "proof", "bake", "water", "flour", "rye"].any(
      it => cause.lower_ascii().contains(it)
    )
  } else {
    expect not words.contains("try")
  }

  if words.contains("timing") { expect remedy.is_beyond_timing }
  expect words.contains("barely alive") == remedy.is_barely_alive
}

test "an old loaf's remedy has its old words, and no amount" {
  sooner = Remedy { old_direction: :sooner }
  expect advice_for(marred(:sour), sooner).remedy
    == "The bacteria had too long at it. Bake it sooner."
  expect advice_for(marred(:sour), Remedy { ..sooner, is_barely_alive: true }).remedy
    == "That starter was barely alive. Bring it back when it can double. Until then, bake it sooner."
  more = Remedy { old_direction: :more_starter, is_beyond_timing: true }
  expect advice_for(marred(:flat), more).remedy
    == "Timing won’t mend this. Use more starter, or one with livelier yeast."
}

// A loaf whose only fault is this one.
table marred(fault: Fault) -> Measures {
  :flat      => Measures { ..sound, height: 80 }
  :dense     => Measures { ..sound, air: 30 }
  :cavernous => Measures { ..sound, hole: 31 }
  :gummy     => Measures { ..sound, seam: 7 }
  :bland     => Measures { ..sound, sourness: 21 }
  :sour      => Measures { ..sound, sourness: 104 }
  :blunt     => Measures { ..sound, vinegar: 3 }
  :vinegary  => Measures { ..sound, vinegar: 35 }
  :pale      => Measures { ..sound, browning: 40 }
}

// The strains that a sentence speaks of, where plain "rods" are either kind.
fn strains_in(sentence: Str) -> List<Strain> {
  named = Strain.all.filter(it => sentence.contains(it.label.lower_ascii()))
  if named.is_empty() and sentence.contains("rods") { [:yogurt, :vinegar] } else { named }
}

test "what she says of a strain agrees with the card's leaders" (remedy: Remedy) {
  for fault in Fault.all {
    for leader in Strain.all {
      for sentence in advice_for(marred(fault), remedy, leaders: [leader]).remedy.split('.') {
        strains = strains_in(sentence.lower_ascii())
        if strains.is_empty() { continue }
        if sentence.contains("running") or sentence.contains("lead") { expect strains.has(leader) }
        if sentence.contains("needs") { expect strains != [leader] }
      }
    }
  }
}

test "whatever the fault and the remedy, only a dough that stood 50% up is said to have risen" (
  remedy: Remedy,
  drawn: Percent,
) {
  for fault in Fault.all {
    for rise in [drawn, 49, 50] {
      words = advice_for(marred(fault), remedy, rise: rise).remedy
      expect words.contains("rose") == (rise >= 50 and words.contains("acid ate its gluten"))
    }
  }
}

test "she doesn't send you for vinegar rods when they lead the loaf" {
  var kitchen = inherited_kitchen()
  pass(edit kitchen, 12)
  loaf = baked(kitchen, :agnes, Recipe(:harbor, 100, 8, water: 300, cold_hours: 28))
  expect judged(loaf).0 == "No bite" and loaf.leaders == [:humble, :vinegar]
  expect not says(loaf, "needs") and says(loaf, "stiff paste")
}

test "she doesn't blame rods for a jar that beads lead" {
  loaf = baked(inherited_kitchen(), :agnes, Recipe(:nursery, 40, 11))
  expect judged(loaf).0 == "Too sour" and loaf.leaders == [:humble, :pioneer]
  expect not says(loaf, "rods") and says(loaf, "keep less")
}

test "she doesn't say that a dough rose when it hardly did" {
  loaf = baked(inherited_kitchen(), :clover, Recipe(:dark, 200, 16, cold_hours: 48))
  expect judged(loaf).0 == "Too dense" and loaf.dough.rise == 1
  expect Advice(loaf).remedy == "The acid ate its gluten. Try a warm proof of 10 h."
}

test "she does say that a dough rose when it stood well above its start" {
  loaf = baked(inherited_kitchen(), :agnes, Recipe(:country, 100, 6, cold_hours: 48))
  expect judged(loaf) == ("Too flat", 61) and loaf.dough.rise == 104
  expect says(loaf, "it rose, and then the acid ate its gluten.")
}

test "she says that a starter was barely alive before she names the flour" {
  expect advice_for(marred(:flat), Remedy {
    ..naming(:usual_flour, 0),
    is_barely_alive: true,
  }).remedy
    == "That starter was barely alive. Bring it back when it can double. Try all white flour."
}
