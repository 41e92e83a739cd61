// Loaves as earlier versions of the page saved them. Nothing here bears on a new loaf.
//
// An old loaf's jar has moved on, so no recipe can be tried for it, and it keeps the remedy that it
// was given. There have been two generations of them:
// 1. The first saved a Limit and no remedy. It's read as a LoafV1, and upgraded to the second.
// 2. The second saved a Remedy, which could have a Direction but no amount. It's read as a Loaf.
import json { Json }
import ./dough { Dough }
import ./gauge { Measures }
import ./loaf { Loaf }
import ./names { JarName }
import ./order { Order }
import ./paste { Paste }
import ./recipe { Recipe, StarterGrams, WarmHours }
import ./remedy { Remedy }
import ./strain { Strain }
import ./verdict { Fault, largest_fault }

// Both generations saved this, from before you could choose the flour, the water or a cold proof.
pub data RecipeV1 { order: Order, starter: StarterGrams, hours: WarmHours }
pub RecipeV1 is Json

// The first generation.

// What the baker thought had kept it from being taller.
pub type Limit = short_proof | long_proof | starter | little_life
pub Limit is Json

pub data LoafV1 {
  number: Int,
  jar: JarName,
  hour: Size,
  recipe: Recipe,
  paste: Paste,
  leaders: List<Strain>,
  dough: Dough,
  limit: Limit,
  measures: Measures,
}

pub LoafV1 is Json

pub fn LoafV1.upgraded(take self) -> Loaf {
  LoafV1 { number, jar, hour, recipe, paste, leaders, dough, limit, measures } = take self
  remedy = largest_fault(recipe.order, measures).map(fault => given(fault, limit)) else Remedy {}
  Loaf { number, jar, hour, recipe, paste, leaders, dough, measures, remedy }
}

table given(fault: Fault, limit: Limit) -> Remedy {
  _                             | :little_life => Remedy { is_barely_alive: true }
  :flat or :dense or :gummy     | :starter     => Remedy { old_direction: :more_starter, is_beyond_timing: true }
  :pale                         | _            => Remedy { old_direction: :sooner }
  :sour or :vinegary            | :short_proof => Remedy {}
  :bland or :blunt or :vinegary | :long_proof  => Remedy {}
  _                             | :short_proof => Remedy { old_direction: :longer }
  _                             | :long_proof  => Remedy { old_direction: :sooner }
  _                             | :starter     => Remedy {}
}

// The second generation.

// Which way she said to change a recipe.
pub type Direction = longer | sooner | more_starter | less_starter
pub Direction is Json

// Her words for a loaf that has only a direction. They're all written out here, so that a change to
// today's advice leaves them alone. Any other loaf gets today's words.
pub fn old_remedy_text(fault: Fault, loaf: Loaf) -> Text? {
  remedy = loaf.remedy
  direction = try remedy.old_direction
  if remedy.suggestion is not none { return none }
  if remedy.is_barely_alive {
    return "That starter was barely alive. Bring it back when it can double. "
      + "Until then, {instruction(direction).lower_ascii()}"
  }

  words = explained(fault, direction, loaf.dough.has_risen())
  if remedy.is_beyond_timing { "Timing won’t mend this. {words}" } else { "{words}" }
}

table instruction(direction: Direction) -> Str {
  :longer       => "Proof it for longer."
  :sooner       => "Bake it sooner."
  :more_starter => "Use more starter."
  :less_starter => "Use less starter."
}

table explained(fault: Fault, direction: Direction, has_risen: Bool) -> Str {
  :flat or :dense or :gummy | :longer       | _     => "You rushed it. The yeast had more to give, so proof it for longer."
  :flat or :dense or :gummy | :sooner       | true  => "It rose, and then the acid ate its gluten. Bake it sooner."
  :flat or :dense or :gummy | :sooner       | false => "The acid ate its gluten. Bake it sooner."
  :flat or :dense or :gummy | :more_starter | _     => "Use more starter, or one with livelier yeast."
  :flat or :dense or :gummy | :less_starter | _     => "Old paste weakens a dough. Use less starter."
  :cavernous                | :longer       | _     => "That’s fool’s crumb: a few caves in tight dough. Proof it for longer."
  :cavernous                | :sooner       | _     => "The walls gave way, and the bubbles ran together. Bake it sooner."
  :bland                    | :longer       | _     => "Sourness takes time. Proof it for longer, or use a riper starter."
  :sour                     | :sooner       | _     => "The bacteria had too long at it. Bake it sooner."
  :blunt                    | :longer       | _     => "Vinegar comes late, so proof it for longer. Its rods come in rye."
  :vinegary                 | :sooner       | _     => "Vinegar comes late. Bake it sooner."
  :pale                     | :sooner       | _     => "Your microbes ate the sugar that browns a crust. Bake it sooner."
  _                         | _             | _     => instruction(direction)
}
