// A loaf as it was first saved. Its jar has moved on, so no recipe can be tried for it, and it
// keeps the remedy that it was given.
import json { Json }
import ./dough { Dough }
import ./gauge { Measures }
import ./loaf { Loaf }
import ./names { JarName }
import ./order { Order }
import ./paste { Paste }
import ./recipe { ProofHours, Recipe, StarterGrams }
import ./remedy { Remedy }
import ./strain { Strain }
import ./verdict { Fault, largest_fault }

// A recipe from before you could choose the flour, the water or a cold proof.
pub data RecipeV1 { order: Order, starter: StarterGrams, hours: ProofHours }
pub RecipeV1 is Json

// What the baker thought had kept it from being taller.
pub type Limit = short_proof | long_proof | starter | little_life
pub Limit is Json

pub data LoafV1 {
  number: Int,
  jar: JarName,
  hour: Size,
  recipe: Recipe,
  paste: Paste,
  leaders: List<Strain>,
  dough: Dough,
  limit: Limit,
  measures: Measures,
}

pub LoafV1 is Json

pub fn LoafV1.upgraded(take self) -> Loaf {
  LoafV1 { number, jar, hour, recipe, paste, leaders, dough, limit, measures } = take self
  remedy = largest_fault(recipe.order, measures).map(fault => given(fault, limit)) else Remedy {}
  Loaf { number, jar, hour, recipe, paste, leaders, dough, measures, remedy }
}

table given(fault: Fault, limit: Limit) -> Remedy {
  _                             | :little_life => Remedy { is_barely_alive: true }
  :flat or :dense or :gummy     | :starter     => Remedy { change: :more_starter, is_beyond_timing: true }
  :pale                         | _            => Remedy { change: :sooner }
  :sour or :vinegary            | :short_proof => Remedy {}
  :bland or :blunt or :vinegary | :long_proof  => Remedy {}
  _                             | :short_proof => Remedy { change: :longer }
  _                             | :long_proof  => Remedy { change: :sooner }
  _                             | :starter     => Remedy {}
}
