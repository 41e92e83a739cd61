// A loaf as earlier versions saved it. Its jar has moved on, so no recipe can be tried for it, and
// it keeps the remedy that it was given.
import json { Json }
import ./dough { Dough }
import ./gauge { Measures }
import ./loaf { Loaf }
import ./names { JarName }
import ./order { Order }
import ./paste { Paste }
import ./recipe { ProofHours, Recipe, StarterGrams }
import ./remedy { Remedy }
import ./strain { Strain }
import ./verdict { Fault, largest_fault }

// A recipe from before you could choose the flour, the water or a cold proof.
pub data RecipeV1 { order: Order, starter: StarterGrams, hours: ProofHours }
pub RecipeV1 is Json

// What the baker thought had kept it from being taller.
pub type Limit = short_proof | long_proof | starter | little_life
pub Limit is Json

pub data LoafV1 {
  number: Int,
  jar: JarName,
  hour: Size,
  recipe: Recipe,
  paste: Paste,
  leaders: List<Strain>,
  dough: Dough,
  limit: Limit,
  measures: Measures,
}

pub LoafV1 is Json

pub fn LoafV1.upgraded(take self) -> Loaf {
  LoafV1 { number, jar, hour, recipe, paste, leaders, dough, limit, measures } = take self
  remedy = largest_fault(recipe.order, measures).map(fault => given(fault, limit)) else Remedy {}
  Loaf { number, jar, hour, recipe, paste, leaders, dough, measures, remedy }
}

table given(fault: Fault, limit: Limit) -> Remedy {
  _                             | :little_life => Remedy { is_barely_alive: true }
  :flat or :dense or :gummy     | :starter     => Remedy { direction: :more_starter, is_beyond_timing: true }
  :pale                         | _            => Remedy { direction: :sooner }
  :sour or :vinegary            | :short_proof => Remedy {}
  :bland or :blunt or :vinegary | :long_proof  => Remedy {}
  _                             | :short_proof => Remedy { direction: :longer }
  _                             | :long_proof  => Remedy { direction: :sooner }
  _                             | :starter     => Remedy {}
}

// Which way she said to change a recipe, before she named amounts. Her words for it follow.
pub type Direction = longer | sooner | more_starter | less_starter
pub Direction is Json

pub table instruction(direction: Direction) -> Str {
  :longer       => "Proof it for longer."
  :sooner       => "Bake it sooner."
  :more_starter => "Use more starter."
  :less_starter => "Use less starter."
}

pub table explained(fault: Fault, direction: Direction, has_risen: Bool) -> Str {
  :flat or :dense or :gummy | :longer       | _     => "You rushed it. The yeast had more to give, so proof it for longer."
  :flat or :dense or :gummy | :sooner       | true  => "It rose, and then the acid ate its gluten. Bake it sooner."
  :flat or :dense or :gummy | :sooner       | false => "The acid ate its gluten. Bake it sooner."
  :flat or :dense or :gummy | :more_starter | _     => "Use more starter, or one with livelier yeast."
  :flat or :dense or :gummy | :less_starter | _     => "Old paste weakens a dough. Use less starter."
  :cavernous                | :longer       | _     => "That’s fool’s crumb: a few caves in tight dough. Proof it for longer."
  :cavernous                | :sooner       | _     => "The walls gave way, and the bubbles ran together. Bake it sooner."
  :bland                    | :longer       | _     => "Sourness takes time. Proof it for longer, or use a riper starter."
  :sour                     | :sooner       | _     => "The bacteria had too long at it. Bake it sooner."
  :blunt                    | :longer       | _     => "Vinegar comes late, so proof it for longer. Its rods come in rye."
  :vinegary                 | :sooner       | _     => "Vinegar comes late. Bake it sooner."
  :pale                     | :sooner       | _     => "Your microbes ate the sugar that browns a crust. Bake it sooner."
  _                         | _             | _     => instruction(direction)
}
