// Flour and water, in whole grams. Every gram that moves in the kitchen moves through this file.
import json { Json }

pub type Grams = Int where it >= 0

pub table Flour | label: Str {
  white         | "white"
  wheat         | "whole wheat"
  rye           | "rye"
}

pub Flour is Json

pub table Ingredient | label: Str {
  white              | "White flour"
  wheat              | "Whole wheat flour"
  rye                | "Rye flour"
  water              | "Water"
}

pub data Paste { white: Grams = 0, wheat: Grams = 0, rye: Grams = 0, water: Grams = 0 }
pub Paste is Json

pub fn Paste.mixed(flour: Flour, flour_grams: Grams, water: Grams) -> Paste {
  claim result.of_flour(flour) == flour_grams and result.flour() == flour_grams
  claim result.water == water

  match flour {
    :white => Paste { white: flour_grams, water }
    :wheat => Paste { wheat: flour_grams, water }
    :rye => Paste { rye: flour_grams, water }
  }
}

pub fn Paste.grams(self, ingredient: Ingredient) -> Grams {
  match ingredient {
    :white => @white
    :wheat => @wheat
    :rye => @rye
    :water => @water
  }
}

pub fn Paste.of_flour(self, flour: Flour) -> Grams {
  match flour {
    :white => @white
    :wheat => @wheat
    :rye => @rye
  }
}

pub fn Paste.flour(self) -> Grams { @white + @wheat + @rye }

pub fn Paste.weight(self) -> Grams { @flour() + @water }

// Its water as a share of its flour, to the nearest percent, with a half going up.
pub fn Paste.hydration_percent(self) -> Int {
  require @flour() > 0
  spec flour = @white + @wheat + @rye
  claim (2 * result - 1) * flour <= 200 * @water < (2 * result + 1) * flour

  (200 * @water + @flour()) / (2 * @flour())
}

// The average of some property of its flours, by weight. It's 0 if there's no flour.
pub fn Paste.average(self, property: fn(Flour) -> F64) -> F64 {
  Flour.all.sum(flour => property(flour) * F64(@of_flour(flour))) / F64(max(@flour(), 1))
}

pub fn Paste.add(edit self, other: Paste) {
  claim every item: Ingredient { @grams(item) == (old self).grams(item) + other.grams(item) }

  @white += other.white
  @wheat += other.wheat
  @rye += other.rye
  @water += other.water
}

// Half of each ingredient, rounded down.
pub fn Paste.half(self) -> Paste {
  Paste { white: @white / 2, wheat: @wheat / 2, rye: @rye / 2, water: @water / 2 }
}

// What's left over from two halves.
pub fn Paste.odd_grams(self) -> Paste {
  Paste { white: @white % 2, wheat: @wheat % 2, rye: @rye % 2, water: @water % 2 }
}

// Whether a scoop of `whole` has about its fair share of everything: water to within half a gram,
// white flour a gram, and the other flours a gram and a half.
pub spec fn is_fair(scoop: Paste, whole: Paste) -> Bool {
  opaque
  is_near_share(scoop, whole, :water, 1)
    and is_near_share(scoop, whole, :white, 2)
    and is_near_share(scoop, whole, :wheat, 3)
    and is_near_share(scoop, whole, :rye, 3)
}

spec fn is_near_share(scoop: Paste, whole: Paste, item: Ingredient, half_grams: Int) -> Bool {
  gap = scoop.grams(item) * mass(whole) - whole.grams(item) * mass(scoop)
  2 * gap.abs() <= half_grams * mass(whole)
}

// A paste's weight, in a sum that can't overflow.
pub spec fn mass(paste: Paste) -> Int { paste.white + paste.wheat + paste.rye + paste.water }

// Takes out exactly `grams`.
pub fn Paste.scoop(edit self, grams: Grams) -> Paste {
  require grams <= @weight()
  claim result.weight() == grams
  claim every item: Ingredient { result.grams(item) + @grams(item) == (old self).grams(item) }
  claim is_fair(result, old self)

  // Each ingredient gets its share of what's still wanted. That makes the weight exact, and passes
  // each rounding on to the ingredients that come later.
  water = share(@water, @weight(), grams)
  white = share(@white, @flour(), grams - water)
  wheat = share(@wheat, @wheat + @rye, grams - water - white)
  rye = grams - water - white - wheat
  proof {
    dark = @wheat + @rye
    roundings_add_up(mass(self), grams, @white + dark, grams - water, @white, white, 1)
    roundings_add_up(mass(self), grams, @white + dark, grams - water, dark, wheat + rye, 1)
    roundings_add_up(mass(self), grams, dark, wheat + rye, @wheat, wheat, 2)
    roundings_add_up(mass(self), grams, dark, wheat + rye, @rye, rye, 2)
  }

  @water -= water
  @white -= white
  @wheat -= wheat
  @rye -= rye
  Paste { white, wheat, rye, water }
}

// How much of `part` comes along when `taken` is scooped from `whole`, to the nearest gram.
fn share(part: Grams, whole: Grams, taken: Grams) -> Grams {
  require part <= whole and taken <= whole
  claim result <= part and result <= taken and taken - result <= whole - part
  claim 2 * (result * whole - part * taken).abs() <= whole

  if whole == 0 { 0 } else { (2 * part * taken + whole) / (2 * whole) }
}

// If a scoop has its share of some group of ingredients to within `half_grams`, then it has its
// share of a part of that group to within half a gram more.
proof fn roundings_add_up(
  whole: Int,
  taken: Int,
  group: Int,
  of_group: Int,
  part: Int,
  of_part: Int,
  half_grams: Int,
) {
  require 0 <= of_part <= part <= group <= whole and half_grams >= 0
  require 2 * (of_group * whole - group * taken).abs() <= half_grams * whole
  require 2 * (of_part * group - part * of_group).abs() <= group
  claim 2 * (of_part * whole - part * taken).abs() <= (half_grams + 1) * whole

  own = of_part * group - part * of_group
  inherited = of_group * whole - group * taken
  gap = of_part * whole - part * taken

  // The part's gap is its own rounding, plus its share of the group's.
  prove group * gap == whole * own + part * inherited
  prove 2 * (whole * own).abs() <= whole * group
  prove 2 * (part * inherited).abs() <= group * half_grams * whole
  prove group * (2 * gap.abs()) <= group * ((half_grams + 1) * whole)
}
