// From a scoop of starter to a measured loaf. The dough ferments by the same rules as a jar does.
import json { Json }
import ./batch { Batch }
import ./dough { Dough }
import ./ferment { ferment }
import ./gauge { Measures, measure }
import ./names { JarName }
import ./old_loaf { LoafV1 }
import ./paste { Ingredient, Paste }
import ./recipe { Recipe }
import ./remedy { Remedy }
import ./strain { Kind, Strain }
import ./verdict { Fault }

pub const warm_celsius = 25
pub const cold_celsius = 8

pub data Loaf {
  number: Int,
  jar: JarName,
  hour: Size,
  recipe: Recipe,
  paste: Paste,
  // The starter's commonest yeast and commonest bacterium, if it had any.
  leaders: List<Strain>,
  dough: Dough,
  measures: Measures,
  remedy: Remedy,
}

pub Loaf is Json {
  version = 2
  fn upgrade(take old: LoafV1) -> Loaf { old.upgraded() }
}

// `source` is all that's in the jar, from which the caller still has to take the starter.
pub fn bake(
  source: Batch,
  recipe: Recipe,
  luck: Int,
  number: Int,
  jar: JarName,
  hour: Size,
) -> Loaf {
  require recipe.starter <= source.weight()
  claim every item: Ingredient {
    result.paste.grams(item)
      == starter_for(source, recipe).paste.grams(item) + recipe.fresh_paste().grams(item)
  }

  claim result.number == number and result.jar == jar and result.hour == hour
  claim result.recipe == recipe

  // It's led only by strains that were in the jar, and by the starter's commonest of each kind.
  spec microbes = starter_for(source, recipe).culture
  claim every leader in result.leaders { source.culture.has(leader) and microbes.has(leader) }
  claim every kind: Kind { result.leaders.count(it => it.kind == kind) <= 1 }
  claim every rival: Strain {
    if microbes.has(rival) {
      any leader in result.leaders {
        leader.kind == rival.kind and microbes.cells(leader) >= microbes.cells(rival)
      }
    }
  }

  // What's measured is the dough that the loaf keeps, from which its slice is drawn.
  claim result.dough == proofed(source, recipe, luck)

  // The baker's trials are measured just as a real loaf is.
  claim result.measures == measure(proofed(source, recipe, luck))

  // Its remedy is the one that she chose for this loaf and this jar, so it keeps her promises.
  claim result.remedy == Remedy(Loaf { ..result, remedy: Remedy {} }, source)

  starter = starter_for(source, recipe)
  dough = proofed(source, recipe, luck)
  loaf = Loaf {
    number,
    jar,
    hour,
    recipe,
    dough,
    paste: kneaded(source, recipe).paste,
    leaders: Kind.all.filter_map(kind => starter.leader(kind)),
    measures: measure(dough),
    remedy: Remedy {},
  }

  Loaf { ..loaf, remedy: Remedy(loaf, source) }
}

fn starter_for(take source: Batch, recipe: Recipe) -> Batch { source.scoop(recipe.starter) }

pub fn kneaded(source: Batch, recipe: Recipe) -> Batch {
  var batch = starter_for(source, recipe)

  // The bakery's flour brings no microbes, so that a loaf is all its starter's own work.
  batch.stir_in(recipe.fresh_paste())
  batch
}

pub fn proofed(source: Batch, recipe: Recipe, luck: Int) -> Dough {
  claim result.luck == luck

  // No strain is ever at work in a dough unless it was in the jar.
  claim before ferment(dough, _) {
    every strain: Strain {
      if dough.culture.has(strain) { source.culture.has(strain) }
    }
  }

  var batch = kneaded(source, recipe)
  for _ in 0..recipe.warm_hours { ferment(edit batch, F64(warm_celsius)) }
  for _ in 0..recipe.cold_hours { ferment(edit batch, F64(cold_celsius)) }
  Dough(batch, recipe.water, luck)
}

pub fn Loaf.score(self) -> Int { verdict.score(@recipe.order, @measures) }

pub fn Loaf.has_rosette(self) -> Bool { @score() >= verdict.rosette_score }

pub fn Loaf.largest_fault(self) -> Fault? { verdict.largest_fault(@recipe.order, @measures) }
