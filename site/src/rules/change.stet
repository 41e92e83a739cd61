// The changes of recipe that the baker tries, and which she prefers when several help.
import json { Json }
import ./paste { Grams }
import ./recipe {
  ColdHours, Recipe, StarterGrams, WarmHours, WaterGrams, cold_step, least_starter, least_water,
  longest_cold_proof, longest_warm_proof, most_starter, most_water, shortest_warm_proof,
  weighing_step,
}

// One amount to set, or else a return to the order's usual flour.
pub type Change =
  | warm(WarmHours)
  | cold(ColdHours)
  | starter(StarterGrams)
  | water(WaterGrams)
  | usual_flour

pub Change is Json

pub fn Change.is_of_timing(self) -> Bool { self is :warm(_) | :cold(_) }

pub fn Change.applied_to(self, recipe: Recipe) -> Recipe {
  // It's the same order, and differs in no more than one amount, or else only in its flour.
  claim result.order == recipe.order
  claim if self == :usual_flour {
    result == Recipe { ..recipe, wheat: 0, rye: recipe.order.rye }
  } else {
    result.wheat == recipe.wheat and result.rye == recipe.rye
  }

  claim [
    result.warm_hours != recipe.warm_hours, result.cold_hours != recipe.cold_hours,
    result.starter != recipe.starter, result.water != recipe.water,
  ].count(differs => differs) <= 1

  match self {
    :warm(warm_hours) => Recipe { ..recipe, warm_hours }
    :cold(cold_hours) => Recipe { ..recipe, cold_hours }
    :starter(starter) => Recipe { ..recipe, starter }
    :water(water) => Recipe { ..recipe, water }
    :usual_flour => recipe.with_usual_flour(recipe.order)
  }
}

// What a change does to one amount: which it is, by its `place` in her list, and how many hours or
// grams are `added` to it, which is negative if some are taken away.
data Shift { place: Int, added: Int }

// The usual flour sets no one amount, so it has none.
fn Change.shift(self, recipe: Recipe) -> Shift? {
  match self {
    :warm(hours) => Shift { place: 0, added: hours - recipe.warm_hours }
    :cold(hours) => Shift { place: 1, added: hours - recipe.cold_hours }
    :starter(grams) => Shift { place: 2, added: grams - recipe.starter }
    :water(grams) => Shift { place: 3, added: grams - recipe.water }
    :usual_flour => none
  }
}

pub fn Change.raises_an_amount(self, recipe: Recipe) -> Bool {
  @shift(recipe) is some(shift) and shift.added > 0
}

// She tries every proof, every amount of water and the usual flour. Her four weights of starter are
// half, the most that the jar allows, and halfway to each.
pub spec fn is_tried(change: Change, recipe: Recipe, in_jar: Int) -> Bool {
  :starter(grams) = change else return true
  (half, most) = (max(recipe.starter / 2, 20), min(in_jar, 200))
  grams == half
    or grams == most
    or grams == (recipe.starter + half) / 2
    or grams == (recipe.starter + most) / 2
}

pub fn changes_to_try(recipe: Recipe, in_jar: Grams) -> List<Change> {
  require recipe.starter <= in_jar
  claim every change: Change { result.has(change) == is_tried(change, recipe, in_jar) }

  var changes = List<Change>()
  for hours in shortest_warm_proof..=longest_warm_proof { changes.push(:warm(hours)) }
  for hours in 0..=longest_cold_proof by cold_step { changes.push(:cold(hours)) }
  for grams in [max(recipe.starter / 2, least_starter), min(in_jar, most_starter)] {
    changes.push(:starter(grams))
    changes.push(:starter((recipe.starter + grams) / 2))
  }

  for grams in least_water..=most_water by weighing_step { changes.push(:water(grams)) }
  changes.push(:usual_flour)
  changes
}

// Of the changes that help, she names the one with the lowest rank. Ranks compare field by field.
pub data Rank { is_last_resort: Bool = false, lost: Int, tie_break: (Int, Int, Int) = (0, 0, 0) }
pub Rank is Ordered

// `lost` is the points that its loaf loses in all. You chose the flour, so any amount comes first.
pub fn Change.rank(self, recipe: Recipe, lost: Int) -> Rank {
  match @shift(recipe) {
    some(shift) => Rank { lost, tie_break: (shift.place, shift.added.abs(), shift.added) }
    none => Rank { is_last_resort: true, lost }
  }
}

// A tie between two amounts goes to the warm proof, the cold proof, the starter and the water in
// that order, then to the smaller change, and then to the lower amount.
pub spec fn wins_tie(one: Change, other: Change, recipe: Recipe) -> Bool {
  match (one, other) {
    (:warm(mine), :warm(theirs)) => is_nearer(mine, theirs, recipe.warm_hours)
    (:cold(mine), :cold(theirs)) => is_nearer(mine, theirs, recipe.cold_hours)
    (:starter(mine), :starter(theirs)) => is_nearer(mine, theirs, recipe.starter)
    (:water(mine), :water(theirs)) => is_nearer(mine, theirs, recipe.water)
    (:warm(_), :cold(_) | :starter(_) | :water(_)) => true
    (:cold(_), :starter(_) | :water(_)) => true
    (:starter(_), :water(_)) => true
    else => false
  }
}

spec fn is_nearer(one: Int, other: Int, now: Int) -> Bool {
  (gap, other_gap) = ((one - now).abs(), (other - now).abs())
  gap < other_gap or (gap == other_gap and one < other)
}
