// From a scoop of starter to a measured loaf. The dough ferments by the same rules as a jar does.
import json { Json }
import ./batch { Batch }
import ./crumb { Crumb, stature }
import ./dough { Dough }
import ./ferment { ferment }
import ./gauge { Measures }
import ./names { JarName }
import ./order { Order }
import ./paste { Ingredient, Paste }
import ./strain { Kind, Strain }
import ./verdict { Fault }

pub const dough_water = 350
pub const bakery_celsius = 25

pub const least_starter = 20
pub const most_starter = 200
pub const shortest_proof = 2
pub const longest_proof = 16

pub type StarterGrams = Int where least_starter <= it <= most_starter
pub type ProofHours = Int where shortest_proof <= it <= longest_proof

pub data Recipe { order: Order, starter: StarterGrams, hours: ProofHours }
pub Recipe is Json

// What the bakery adds to the starter.
pub fn Recipe.fresh_paste(self) -> Paste {
  Paste { white: @order.white, rye: @order.rye, water: dough_water }
}

// What kept a loaf from being taller: too short a proof, too long a one, the mix of microbes in its
// starter, or there being hardly any.
pub type Limit = short_proof | long_proof | starter | little_life
pub Limit is Json

pub data Loaf {
  number: Int,
  jar: JarName,
  hour: Size,
  recipe: Recipe,
  paste: Paste,
  // The starter's commonest yeast and commonest bacterium, if it had any.
  leaders: List<Strain>,
  dough: Dough,
  limit: Limit,
  measures: Measures,
}

pub Loaf is Json

pub fn bake(starter: Batch, recipe: Recipe, number: Int, jar: JarName, hour: Size) -> Loaf {
  claim every item: Ingredient {
    result.paste.grams(item) == starter.paste.grams(item) + recipe.fresh_paste().grams(item)
  }

  var batch = starter

  // The bakery's flour brings no microbes, so that a loaf is all its starter's own work.
  batch.stir_in(recipe.fresh_paste())
  stages = proof_stages(batch, number)
  dough = stages[recipe.hours - 1]
  Loaf {
    number,
    jar,
    hour,
    recipe,
    dough,
    paste: batch.paste,
    leaders: Kind.all.filter_map(kind => starter.leader(kind)),
    limit: if starter.is_sparse() { :little_life } else { limit_of(dough, stages) },
    measures: Measures(dough, Crumb(dough)),
  }
}

// The dough after each hour of the longest proof, so that the baker can tell what might have been.
fn proof_stages(take batch: Batch, seed: Int) -> List<Dough> {
  var stages = List<Dough>()
  for _ in 0..longest_proof {
    ferment(edit batch, F64(bakery_celsius))
    stages.push(Dough(batch, seed))
  }

  stages
}

fn limit_of(dough: Dough, stages: [Dough]) -> Limit {
  best = stages.max_by(stage => stature(stage).to_int_clamped()) else panic("a proof has stages")
  if best.rise < 60 or stature(best) - stature(dough) < 2.0 { return :starter }

  // Gluten only ever weakens, so the stronger dough is the earlier one.
  if dough.strength > best.strength { :short_proof } else { :long_proof }
}

pub fn Loaf.score(self) -> Int { verdict.score(@recipe.order, @measures) }

pub fn Loaf.has_rosette(self) -> Bool { @score() >= verdict.rosette_score }

pub fn Loaf.largest_fault(self) -> Fault? { verdict.largest_fault(@recipe.order, @measures) }
