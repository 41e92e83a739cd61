// All that you choose about a loaf, apart from the jar.
import json { Json }
import ./old_loaf { RecipeV1 }
import ./order { Order }
import ./paste { Grams, Paste }

pub const dough_flour = 500

// Flour and water are weighed out in steps of this many grams.
pub const weighing_step = 25

pub const least_starter = 20
pub const most_starter = 200
pub const least_water = 300
pub const usual_water = 350
pub const most_water = 450
pub const shortest_warm_proof = 2
pub const longest_warm_proof = 16
pub const longest_cold_proof = 48
pub const cold_step = 4

pub type StarterGrams = Int where least_starter <= it <= most_starter
pub type FlourGrams = Int where 0 <= it <= dough_flour and it % weighing_step == 0
pub type WaterGrams = Int where least_water <= it <= most_water and it % weighing_step == 0
pub type WarmHours = Int where shortest_warm_proof <= it <= longest_warm_proof
pub type ColdHours = Int where 0 <= it <= longest_cold_proof and it % cold_step == 0

// The rest of its flour is white. The warm proof comes first, and then the cold one.
pub data Recipe {
  order: Order,
  starter: StarterGrams,
  wheat: FlourGrams,
  rye: FlourGrams,
  water: WaterGrams,
  warm_hours: WarmHours,
  cold_hours: ColdHours,
} where wheat + rye <= dough_flour and rye >= order.rye

pub Recipe is Json {
  warm_hours as "hours"
  version = 2
  fn upgrade(take old: RecipeV1) -> Recipe { Recipe(old.order, old.starter, old.hours) }
}

// A recipe with its order's usual flour, which is the least rye that it allows and the rest white.
pub fn Recipe.new(
  order: Order,
  starter: StarterGrams,
  warm_hours: WarmHours,
  water: WaterGrams = usual_water,
  cold_hours: ColdHours = 0,
) -> Recipe {
  Recipe { order, starter, wheat: 0, rye: order.rye, water, warm_hours, cold_hours }
}

// The same starter, water and proofs, for an order with its usual flour.
pub fn Recipe.with_usual_flour(self, order: Order) -> Recipe {
  Recipe(order, @starter, @warm_hours, water: @water, cold_hours: @cold_hours)
}

// Only another order resets the flour.
pub fn Recipe.for_order(self, order: Order) -> Recipe {
  if order == @order { self } else { @with_usual_flour(order) }
}

pub fn Recipe.white(self) -> Grams { dough_flour - @wheat - @rye }

// What the bakery adds to the starter.
pub fn Recipe.fresh_paste(self) -> Paste {
  claim result.wheat == @wheat and result.rye == @rye and result.water == @water
  claim result.white + result.wheat + result.rye == 500

  Paste { white: @white(), wheat: @wheat, rye: @rye, water: @water }
}
