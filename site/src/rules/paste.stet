// Flour and water, in whole grams. Every gram that moves in the kitchen moves through this file.
import json { Json }

pub type Grams = Int where it >= 0

pub table Flour | label: Str {
  white         | "white"
  wheat         | "whole wheat"
  rye           | "rye"
}

pub Flour is Json

pub table Ingredient | label: Str {
  white              | "White flour"
  wheat              | "Whole wheat flour"
  rye                | "Rye flour"
  water              | "Water"
}

pub data Paste { white: Grams = 0, wheat: Grams = 0, rye: Grams = 0, water: Grams = 0 }
pub Paste is Json

pub fn Paste.mixed(flour: Flour, flour_grams: Grams, water: Grams) -> Paste {
  claim result.of_flour(flour) == flour_grams and result.flour() == flour_grams
  claim result.water == water

  match flour {
    :white => Paste { white: flour_grams, water }
    :wheat => Paste { wheat: flour_grams, water }
    :rye => Paste { rye: flour_grams, water }
  }
}

pub fn Paste.grams(self, ingredient: Ingredient) -> Grams {
  match ingredient {
    :white => @white
    :wheat => @wheat
    :rye => @rye
    :water => @water
  }
}

pub fn Paste.of_flour(self, flour: Flour) -> Grams {
  match flour {
    :white => @white
    :wheat => @wheat
    :rye => @rye
  }
}

pub fn Paste.flour(self) -> Grams { @white + @wheat + @rye }

pub fn Paste.weight(self) -> Grams { @flour() + @water }

// The average of some property of its flours, by weight. It's 0 if there's no flour.
pub fn Paste.average(self, property: fn(Flour) -> F64) -> F64 {
  Flour.all.sum(flour => property(flour) * F64(@of_flour(flour))) / F64(max(@flour(), 1))
}

pub fn Paste.add(edit self, other: Paste) {
  claim every item: Ingredient { @grams(item) == (old self).grams(item) + other.grams(item) }

  @white += other.white
  @wheat += other.wheat
  @rye += other.rye
  @water += other.water
}

// Takes out exactly `grams`, as evenly mixed as whole grams allow.
pub fn Paste.scoop(edit self, grams: Grams) -> Paste {
  require grams <= @weight()
  claim result.weight() == grams
  claim every item: Ingredient { result.grams(item) + @grams(item) == (old self).grams(item) }

  // The scoop's water, and so its flour, is within half a gram of its fair share.
  claim 2 * (result.water * old @weight() - old @water * grams).abs() <= old @weight()

  // Each ingredient gets its share of what's still wanted, so the roundings can't add up.
  water = share(@water, @weight(), grams)
  white = share(@white, @flour(), grams - water)
  wheat = share(@wheat, @wheat + @rye, grams - water - white)
  rye = grams - water - white - wheat

  @water -= water
  @white -= white
  @wheat -= wheat
  @rye -= rye
  Paste { white, wheat, rye, water }
}

// How much of `part` comes along when `taken` is scooped from `whole`, to the nearest gram.
fn share(part: Grams, whole: Grams, taken: Grams) -> Grams {
  require part <= whole and taken <= whole
  claim result <= part and result <= taken and taken - result <= whole - part
  claim 2 * (result * whole - part * taken).abs() <= whole

  if whole == 0 { 0 } else { (2 * part * taken + whole) / (2 * whole) }
}
