import ./fixtures { baked, pass }
import ./opening

fn after(steps: [Step]) -> Kitchen {
  var kitchen = Kitchen()
  for step in steps { kitchen.apply(step) }
  kitchen
}

test "a feeding keeps what the habit says, and the rest is discarded" {
  stiff_rye = Habit { keep: 30, flour: :rye, flour_grams: 80, water: 45 }
  kitchen = after([:feed(:agnes), :adopt(:agnes, stiff_rye), :feed(:agnes)])
  expect kitchen.jar(:agnes).batch.paste == Paste { white: 15, rye: 80, water: 60 }
  expect kitchen.discarded == Paste { white: 85, water: 85 }
  expect kitchen.drawn == Paste { white: 100, rye: 80, water: 145 }
  expect kitchen.ledger.entries.map(it => it.movement) == [:fed, :discarded, :fed]
}

test "a white starter gets vinegar rods from a rye one, and never from the air" {
  var kitchen = after([
    :adopt(:agnes, Habit { routine: :daily }),
    :adopt(:boris, Habit { flour: :rye, routine: :daily }),
    :feed(:agnes),
    :feed(:boris),
  ])
  pass(edit kitchen, 100)
  expect not kitchen.hosts(:agnes, :vinegar)
  kitchen.apply(:pour(:boris, :agnes, 1))
  expect kitchen.hosts(:agnes, :vinegar) and not kitchen.hosts(:clover, :vinegar)
}

test "keeping nothing at a feeding ends the old strains, and keeping a gram saves them all" {
  keep = each(0, 1)
  var kitchen = after([:adopt(:agnes, Habit { flour: :rye }), :feed(:agnes)])
  pass(edit kitchen, 5)
  kitchen.apply(:adopt(:agnes, Habit { keep }))
  kitchen.apply(:feed(:agnes))
  culture = kitchen.jar(:agnes).batch.culture
  if keep == 0 {
    expect Strain.all.filter(it => culture.has(it)) == [:bakers, :pioneer, :yogurt]
    expect culture.origin(:pioneer) == Origin { flour: :white, hour: 5 }
  } else {
    expect Strain.all.all(it => culture.has(it))
    expect culture.origin(:pioneer) == Origin { flour: :rye, hour: 0 }
  }
}

test "a routine feeds on time, and leaves an empty jar alone" {
  (routine, hours) =
    each((jar.Routine.twice_daily, 12), (:daily, 24), (:third_day, 72), (:weekly, 168))
  habit = Habit { routine }
  var kitchen = after([:adopt(:agnes, habit), :adopt(:boris, habit), :feed(:agnes)])
  pass(edit kitchen, hours)
  expect kitchen.drawn.white == 100
  pass(edit kitchen, 1)
  expect kitchen.drawn.white == 200 and kitchen.weight(:boris) == 0
}

test "a loaf takes its starter from the jar, and the rest from the sacks" {
  recipe = Recipe(:dark, 150, 6)
  var kitchen = after([:feed(:agnes), :bake(:agnes, recipe)])
  expect kitchen.jar(:agnes).batch.paste == Paste { white: 25, water: 25 }
  expect kitchen.baked == Paste { white: 275, rye: 300, water: 425 }
  expect kitchen.drawn == Paste { white: 300, rye: 300, water: 450 }
  expect kitchen.apply(:bake(:agnes, recipe)) fails Refusal.too_little
}

test "each flour and the water that were chosen come from the sacks, and no hour passes" {
  recipe = Recipe { ..Recipe(:country, 150, 8, water: 425, cold_hours: 24), wheat: 100, rye: 50 }
  kitchen = after([:feed(:agnes), :bake(:agnes, recipe)])
  expect kitchen.baked == Paste { white: 425, wheat: 100, rye: 50, water: 500 }
  expect kitchen.drawn == Paste { white: 450, wheat: 100, rye: 50, water: 525 }
  expect kitchen.hour == 0
}

test "an hour that feeds all three jars writes six lines, which add up to the totals" {
  var kitchen = Kitchen()
  for (name, flour) in [(JarName.agnes, paste.Flour.white), (:boris, :wheat), (:clover, :rye)] {
    kitchen.apply(:adopt(name, Habit { flour, water: 50, keep: 30, routine: :twice_daily }))
    kitchen.apply(:feed(name))
  }

  pass(edit kitchen, 13)
  expect kitchen.ledger.entries[3..].map(it => (it.hour, it.jar, it.movement, it.paste)) == [
    (12, :agnes, :discarded, Paste { white: 80, water: 40 }),
    (12, :agnes, :fed, Paste { white: 100, water: 50 }),
    (12, :boris, :discarded, Paste { wheat: 80, water: 40 }),
    (12, :boris, :fed, Paste { wheat: 100, water: 50 }),
    (12, :clover, :discarded, Paste { rye: 80, water: 40 }),
    (12, :clover, :fed, Paste { rye: 100, water: 50 }),
  ]
  expect kitchen.discarded == Paste { white: 80, wheat: 80, rye: 80, water: 120 }
  expect kitchen.drawn == Paste { white: 200, wheat: 200, rye: 200, water: 300 }
}

test "steps that can't be done are refused" {
  var kitchen = after([:feed(:agnes), :feed(:boris)])
  expect kitchen.apply(:discard(:agnes, 201)) fails Refusal.too_little
  expect kitchen.apply(:pour(:agnes, :clover, 201)) fails Refusal.too_little
  expect kitchen.apply(:pour(:agnes, :boris, 151)) fails Refusal.too_full
  expect kitchen.apply(:pour(:agnes, :agnes, 1)) fails Refusal.same_jar
}

test "a jar can be filled to just 350 g, and give up its last gram" {
  kitchen = after([:feed(:agnes), :feed(:boris), :pour(:agnes, :boris, 150), :discard(:agnes, 50)])
  expect kitchen.weight(:boris) == 350 and kitchen.weight(:agnes) == 0
}

test "a split needs an empty jar, and 2 g of something to halve" {
  var kitchen = after([:feed(:agnes), :feed(:boris), :discard(:agnes, 198)])
  expect kitchen.jar(:agnes).batch.paste == Paste { white: 1, water: 1 }
  expect kitchen.apply(:split(:agnes, :clover)) fails Refusal.too_little
  expect kitchen.apply(:split(:boris, :agnes)) fails Refusal.not_empty
  expect kitchen.apply(:split(:boris, :boris)) fails Refusal.same_jar
  kitchen.apply(:discard(:boris, 197))
  kitchen.apply(:split(:boris, :clover))
  expect kitchen.weight(:boris) == 1 and kitchen.weight(:clover) == 1
}

test "a split discards one gram of each odd ingredient, in a line before the pour" {
  var kitchen = Kitchen()
  for (flour, flour_grams) in [(paste.Flour.white, 11), (:wheat, 15), (:rye, 21)] {
    kitchen.apply(:adopt(:agnes, Habit { keep: 100, flour, flour_grams, water: 13 }))
    kitchen.apply(:feed(:agnes))
  }

  kitchen.apply(:split(:agnes, :boris))
  half = Paste { white: 5, wheat: 7, rye: 10, water: 19 }
  expect kitchen.jar(:agnes).batch.paste == half and kitchen.jar(:boris).batch.paste == half
  expect kitchen.discarded == Paste { white: 1, wheat: 1, rye: 1, water: 1 }
  expect kitchen.ledger.entries[3..].map(it => (it.jar, it.movement, it.paste))
    == [(:agnes, :discarded, kitchen.discarded), (:agnes, :poured(:boris), half)]
}

test "a split leaves each jar its own chart, and the third jar and the clock as they were" {
  var kitchen = opening.inherited_kitchen()
  kitchen.apply(:discard(:clover, 250))
  before = copy kitchen
  kitchen.apply(:split(:agnes, :clover))
  expect before.jar(:agnes).chart != before.jar(:clover).chart
  expect JarName.all.all(name => kitchen.jar(name).chart == before.jar(name).chart)
  expect kitchen.jar(:boris) == before.jar(:boris) and kitchen.hour == before.hour
}

// All of a jar but its chart, and the record of where its strains came from.
fn state_of(jar: Jar) -> (Jar, List<Int>) {
  batch = Batch { ..jar.batch, culture: culture.Culture() }
  (Jar { ..jar, batch, chart: [] }, Strain.all.map(strain => jar.batch.culture.cells(strain)))
}

type Treatment = feed | discard(u8) | move(Place) | adopt(Habit) | wait(u8)

fn treat(edit kitchen: Kitchen, names: [JarName], treatment: Treatment) {
  for name in names {
    match treatment {
      :feed => kitchen.apply(:feed(name))
      :discard(grams) => kitchen.apply(:discard(name, min(Int(grams), kitchen.weight(name))))
      :move(place) => kitchen.apply(:move(name, place))
      :adopt(habit) => kitchen.apply(:adopt(name, habit))
      :wait(_) => {}
    }
  }

  if treatment is :wait(hours) { pass(edit kitchen, hours % 32) }
}

test "whatever each jar went through before, twins stay alike while they're treated alike" (
  earlier: List<(JarName, Treatment)>,
  later: List<Treatment>,
) {
  set_time_limit(180s)
  var kitchen = after([:adopt(:agnes, Habit { flour: :rye, flour_grams: 75 }), :feed(:agnes)])
  for (name, treatment) in earlier { treat(edit kitchen, [name], treatment) }
  if not kitchen.jar(:agnes).can_split() { kitchen.apply(:feed(:agnes)) }
  kitchen.apply(:discard(:clover, kitchen.weight(:clover)))
  kitchen.apply(:split(:agnes, :clover))
  expect state_of(kitchen.jar(:agnes)) == state_of(kitchen.jar(:clover))
  for treatment in later {
    treat(edit kitchen, [:agnes, :clover], treatment)
    expect state_of(kitchen.jar(:agnes)) == state_of(kitchen.jar(:clover))
  }
}

test "twins bake the same loaf one after the other, and a jar that's no twin goes by its number" {
  set_time_limit(180s)
  var kitchen = opening.inherited_kitchen()
  for step in [Step.discard(:clover, 250), :split(:agnes, :clover)] { kitchen.apply(step) }

  // This is underproofed, so its score turns on where its bubbles fall.
  recipe = Recipe(:country, 50, 5)
  for round in 1..=2 {
    kitchen.apply(:bake(:agnes, recipe))
    kitchen.apply(:bake(:boris, Recipe(:country, 100, 12)))
    kitchen.apply(:bake(:clover, recipe))
    [.., first, other, second] = kitchen.loaves else panic("three loaves were just baked")
    expect second == Loaf { ..first, number: first.number + 2, jar: :clover }
    expect first.dough.luck == round and other.dough.luck == other.number
  }
}

test "a twin's loaf gets the score that she said, though its luck isn't its number" {
  set_time_limit(180s)
  var kitchen = opening.inherited_kitchen()
  for step in [Step.discard(:clover, 250), :split(:agnes, :clover)] { kitchen.apply(step) }
  recipe = Recipe(:nursery, 50, each(3, 5, 14))
  kitchen.apply(:bake(:agnes, recipe))
  named = baked(kitchen, :clover, recipe).remedy.suggestion else panic("she names one")
  expect baked(kitchen, :clover, named.change.applied_to(recipe)).score() == named.score
}

test "each refusal is put in its own words" {
  expect Refusal.too_little.reason == "There isn’t that much in the jar."
  expect Refusal.too_full.reason == "The other jar hasn’t room for that much."
  expect Refusal.same_jar.reason == "A jar can’t be poured into itself."
  expect Refusal.not_empty.reason == "A split needs an empty jar."
}

test "no jar overflows, and an empty one is lifeless" (turns: List<(Step, u8)>) {
  set_time_limit(180s)
  var kitchen = after([:feed(:agnes), :feed(:boris)])
  for (step, hours) in turns {
    kitchen.apply(step) catch Refusal(_) { continue }
    pass(edit kitchen, hours % 16)
    for jar in kitchen.jars {
      expect jar.batch.volume() <= 3 * capacity
      if jar.batch.is_empty() { expect jar.batch.culture.colonies.size == 0 }
    }
  }
}

// Whether a kitchen would still load, once some of its saved text has been replaced.
fn loads_with(kitchen: Kitchen, honest: Str, forged: Str) -> Bool {
  saved = json.encode(kitchen)
  if not saved.contains(honest) { panic("there's nothing to replace") }
  json.try_decode<Kitchen>(saved.replace(honest, forged)) is not none
}

test "a saved kitchen that breaks a rule isn't loaded, and one that just keeps it is" {
  kitchen = after([:feed(:agnes)])
  expect loads_with(kitchen, `"white":100`, `"white":250`)
  expect not loads_with(kitchen, `"white":100`, `"white":251`)

  // Baker's yeast comes in wheat too, but not in rye.
  expect loads_with(kitchen, `{"flour":"white"`, `{"flour":"wheat"`)
  expect not loads_with(kitchen, `{"flour":"white"`, `{"flour":"rye"`)

  stowaway = `"colonies":[["pioneer",{"cells":1,"origin":{"flour":"white","hour":0}}]]`
  expect not loads_with(kitchen, `"colonies":[]`, stowaway)
  expect not loads_with(after([:feed(:agnes), :feed(:boris)]), `"number":2`, `"number":3`)
}

// A kitchen that can't be read is replaced, so a rule that's too strict would lose someone's jars.
test "any kitchen that steps can make loads as it was saved" (steps: List<Step>) {
  set_time_limit(180s)

  // The ledger begins two lines short of full.
  var kitchen = after(List.filled(49, Step.feed(:agnes)) + [Step.feed(:boris)])
  for step in steps {
    kitchen.apply(step) catch Refusal(_) { continue }
    expect json.try_decode<Kitchen>(json.encode(kitchen)) == kitchen
  }
}

test "a jar's chart and luck, and a loaf's warm proof and luck, keep the names they were saved by" {
  saved = json.encode(after([
    :feed(:agnes), :split(:agnes, :boris), :bake(:agnes, Recipe(:country, 50, 7)),
  ]))
  for part in [`"diary":[],"next_seed":2}`, `"hours":7,"cold_hours":0}`, `"dough":{"seed":1,`] {
    expect saved.contains(part)
  }
}
