// The changes of recipe that the baker tries, and which she prefers when two bake equally well.
import json { Json }
import ./paste { Grams }
import ./recipe {
  ColdHours, ProofHours, Recipe, StarterGrams, WaterGrams, cold_step, least_starter, least_water,
  longest_cold_proof, longest_proof, most_starter, most_water, shortest_proof, weighing_step,
}

// One amount to set, or else a return to the order's usual flour.
pub type Change =
  | warm(ProofHours)
  | cold(ColdHours)
  | starter(StarterGrams)
  | water(WaterGrams)
  | usual_flour

pub Change is Json

pub fn Change.is_of_timing(self) -> Bool { self is :warm(_) | :cold(_) }

pub fn Change.applied_to(self, recipe: Recipe) -> Recipe {
  // It's the same order, and differs in no more than one amount, or else only in its flour.
  claim result.order == recipe.order
  claim if self == :usual_flour {
    result == Recipe(
      recipe.order,
      recipe.starter,
      recipe.hours,
      water: recipe.water,
      cold_hours: recipe.cold_hours,
    )
  } else {
    result.wheat == recipe.wheat and result.rye == recipe.rye
  }

  claim [
    result.hours != recipe.hours, result.cold_hours != recipe.cold_hours,
    result.starter != recipe.starter, result.water != recipe.water,
  ].count(differs => differs) <= 1

  match self {
    :warm(hours) => Recipe { ..recipe, hours }
    :cold(cold_hours) => Recipe { ..recipe, cold_hours }
    :starter(starter) => Recipe { ..recipe, starter }
    :water(water) => Recipe { ..recipe, water }
    :usual_flour => Recipe { ..recipe, wheat: 0, rye: recipe.order.rye }
  }
}

// How many hours or grams it adds to a recipe, which is negative if it takes some away. The
// usual flour adds white.
pub fn Change.added_to(self, recipe: Recipe) -> Int {
  match self {
    :warm(hours) => hours - recipe.hours
    :cold(hours) => hours - recipe.cold_hours
    :starter(grams) => grams - recipe.starter
    :water(grams) => grams - recipe.water
    :usual_flour => @applied_to(recipe).white() - recipe.white()
  }
}

// She tries every proof, every amount of water and the usual flour. Her four weights of starter are
// half, the most that the jar allows, and halfway to each.
pub spec fn is_tried(change: Change, recipe: Recipe, in_jar: Int) -> Bool {
  :starter(grams) = change else return true
  (half, most) = (max(recipe.starter / 2, 20), min(in_jar, 200))
  grams == half
    or grams == most
    or grams == (recipe.starter + half) / 2
    or grams == (recipe.starter + most) / 2
}

pub fn changes_to_try(recipe: Recipe, in_jar: Grams) -> List<Change> {
  require recipe.starter <= in_jar
  claim every change: Change { result.has(change) == is_tried(change, recipe, in_jar) }

  var changes = List<Change>()
  for hours in shortest_proof..=longest_proof { changes.push(:warm(hours)) }
  for hours in 0..=longest_cold_proof by cold_step { changes.push(:cold(hours)) }
  for grams in [max(recipe.starter / 2, least_starter), min(in_jar, most_starter)] {
    changes.push(:starter(grams))
    changes.push(:starter((recipe.starter + grams) / 2))
  }

  for grams in least_water..=most_water by weighing_step { changes.push(:water(grams)) }
  changes.push(:usual_flour)
  changes
}

// A tie goes to the warm proof, the cold proof, the starter and the water in that order, then to
// the smaller change, and then to the lower amount.
pub spec fn wins_tie(one: Change, other: Change, recipe: Recipe) -> Bool {
  match (one, other) {
    (:warm(mine), :warm(theirs)) => is_nearer(mine, theirs, recipe.hours)
    (:cold(mine), :cold(theirs)) => is_nearer(mine, theirs, recipe.cold_hours)
    (:starter(mine), :starter(theirs)) => is_nearer(mine, theirs, recipe.starter)
    (:water(mine), :water(theirs)) => is_nearer(mine, theirs, recipe.water)
    (:warm(_), _) | (:cold(_), :starter(_)) | (_, :water(_)) => true
    else => false
  }
}

spec fn is_nearer(one: Int, other: Int, now: Int) -> Bool {
  (gap, other_gap) = ((one - now).abs(), (other - now).abs())
  gap < other_gap or (gap == other_gap and one < other)
}

// Of two changes that tie, the one with the lower precedence wins.
pub fn Change.precedence(self, recipe: Recipe) -> (Int, Int, Int) {
  place = match self {
    :warm(_) => 0
    :cold(_) => 1
    :starter(_) => 2
    :water(_) => 3
    :usual_flour => 4
  }

  (place, @added_to(recipe).abs(), @added_to(recipe))
}
