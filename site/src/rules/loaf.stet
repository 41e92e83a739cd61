// From a scoop of starter to a measured loaf. The dough ferments by the same rules as a jar does.
import json { Json }
import ./batch { Batch }
import ./dough { Dough }
import ./ferment { ferment }
import ./gauge { Measures, measure }
import ./names { JarName }
import ./old_loaf { LoafV1 }
import ./paste { Ingredient, Paste }
import ./recipe { Recipe }
import ./remedy { Remedy }
import ./strain { Kind, Strain }
import ./verdict { Fault, lost_on_card }

pub const warm_celsius = 25
pub const cold_celsius = 8

pub data Loaf {
  number: Int,
  jar: JarName,
  hour: Size,
  recipe: Recipe,
  paste: Paste,
  // The starter's commonest yeast and commonest bacterium, if it had any.
  leaders: List<Strain>,
  dough: Dough,
  measures: Measures,
  remedy: Remedy,
}

pub Loaf is Json {
  version = 2
  fn upgrade(take old: LoafV1) -> Loaf { old.upgraded() }
}

// `source` is all that's in the jar, from which the caller still has to take the starter.
pub fn bake(
  source: Batch,
  recipe: Recipe,
  luck: Int,
  number: Int,
  jar: JarName,
  hour: Size,
) -> Loaf {
  require recipe.starter <= source.weight()
  claim every item: Ingredient {
    result.paste.grams(item)
      == starter_for(source, recipe).paste.grams(item) + recipe.fresh_paste().grams(item)
  }

  claim result.number == number and result.jar == jar and result.hour == hour
  claim result.recipe == recipe

  // It's led only by strains that were in the jar, and by the starter's commonest of each kind.
  spec microbes = starter_for(source, recipe).culture
  claim every leader in result.leaders { source.culture.has(leader) and microbes.has(leader) }
  claim every kind: Kind { result.leaders.count(it => it.kind == kind) <= 1 }
  claim every rival: Strain {
    if microbes.has(rival) {
      any leader in result.leaders {
        leader.kind == rival.kind and microbes.cells(leader) >= microbes.cells(rival)
      }
    }
  }

  // What's measured is the dough that the loaf keeps, from which its slice is drawn.
  claim result.dough == proofed(source, recipe, luck)

  // The baker's trials are measured just as a real loaf is.
  claim result.measures == measure(proofed(source, recipe, luck))

  // Its remedy is the one that she chose for this loaf and this jar, so it keeps her promises.
  claim result.remedy == Remedy(Loaf { ..result, remedy: Remedy {} }, source)

  starter = starter_for(source, recipe)
  dough = proofed(source, recipe, luck)
  loaf = Loaf {
    number,
    jar,
    hour,
    recipe,
    dough,
    paste: kneaded(source, recipe).paste,
    leaders: Kind.all.filter_map(kind => starter.leader(kind)),
    measures: measure(dough),
    remedy: Remedy {},
  }

  Loaf { ..loaf, remedy: Remedy(loaf, source) }
}

// Whoever undoes a loaf and bakes what she named isn't refused, gets just the score that she said,
// and loses fewer points in all.
pub proof fn advice_comes_true(
  source: Batch,
  recipe: Recipe,
  luck: Int,
  number: Int,
  jar: JarName,
  hour: Size,
) {
  require recipe.starter <= source.weight()
  claim if bake(source, recipe, luck, number, jar, hour) returns first {
    if first.remedy.suggestion is some(named) {
      advised = named.change.applied_to(recipe)
      advised.starter <= source.weight()
        and if bake(source, advised, luck, number, jar, hour) returns second {
          second.score() == named.score
            and second.score() >= first.score()
            and lost_on_card(advised.order, second.measures)
              < lost_on_card(recipe.order, first.measures)
        }
    }
  }
}

// Someone bakes each of these loaves in turn, having undone the last to do as she said of it.
// However long they go on, they never come back to the recipe that they began with.
pub proof fn advice_never_circles(source: Batch, luck: Int, loaves: [Loaf]) {
  require loaves.size >= 2
  require every it in loaves { is_baked_from(source, luck, it) }
  require every at in 1..loaves.size { loaves[at].recipe == advised_by(loaves[at - 1]) }

  spec last = loaves[loaves.size - 1]
  claim lost_by(last) < lost_by(loaves[0])
  claim last.recipe != loaves[0].recipe

  advice_gains(source, luck, loaves[0], loaves[1])
  if loaves.size > 2 { advice_never_circles(source, luck, loaves[1..]) }
}

proof fn advice_gains(source: Batch, luck: Int, first: Loaf, second: Loaf) {
  require is_baked_from(source, luck, first) and is_baked_from(source, luck, second)
  require second.recipe == advised_by(first)
  claim lost_by(second) < lost_by(first)
}

spec fn is_baked_from(source: Batch, luck: Int, loaf: Loaf) -> Bool {
  loaf.recipe.starter <= source.weight()
    and bake(source, loaf.recipe, luck, loaf.number, loaf.jar, loaf.hour) returns _
    and loaf == bake(source, loaf.recipe, luck, loaf.number, loaf.jar, loaf.hour)
}

spec fn advised_by(loaf: Loaf) -> Recipe? {
  (try loaf.remedy.suggestion).change.applied_to(loaf.recipe)
}

spec fn lost_by(loaf: Loaf) -> Int { lost_on_card(loaf.recipe.order, loaf.measures) }

fn starter_for(take source: Batch, recipe: Recipe) -> Batch { source.scoop(recipe.starter) }

pub fn kneaded(source: Batch, recipe: Recipe) -> Batch {
  var batch = starter_for(source, recipe)

  // The bakery's flour brings no microbes, so that a loaf is all its starter's own work.
  batch.stir_in(recipe.fresh_paste())
  batch
}

pub fn proofed(source: Batch, recipe: Recipe, luck: Int) -> Dough {
  claim result.luck == luck

  // No strain is ever at work in a dough unless it was in the jar.
  claim before ferment(dough, _) {
    every strain: Strain {
      if dough.culture.has(strain) { source.culture.has(strain) }
    }
  }

  var batch = kneaded(source, recipe)
  for _ in 0..recipe.warm_hours { ferment(edit batch, F64(warm_celsius)) }
  for _ in 0..recipe.cold_hours { ferment(edit batch, F64(cold_celsius)) }
  Dough(batch, recipe.water, luck)
}

pub fn Loaf.score(self) -> Int { verdict.score(@recipe.order, @measures) }

pub fn Loaf.has_rosette(self) -> Bool { @score() >= verdict.rosette_score }

pub fn Loaf.largest_fault(self) -> Fault? { verdict.largest_fault(@recipe.order, @measures) }
