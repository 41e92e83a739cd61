// A dough as it goes into the oven. These few numbers decide everything about its loaf.
import json { Json }
import ./batch { Batch }
import ./recipe { WaterGrams, usual_water }

pub type Percent = Int where 0 <= it <= 200

// Tenths of a gram to the kilogram.
pub type Tenths = Int where 0 <= it <= 10_000

pub data Dough {
  // It seeds the random numbers that decide where the bubbles lie.
  luck: Int,
  rise: Percent,
  strength: Percent,
  sugar: Tenths,
  acid: Tenths,
  vinegar: Tenths,
  // What the recipe added, without the starter's own.
  water: WaterGrams = usual_water,
}

pub Dough is Json { luck as "seed" }

pub fn Dough.new(batch: Batch, water: WaterGrams, luck: Int) -> Dough {
  Dough {
    luck,
    water,
    rise: percent(batch.rise()),
    strength: percent(batch.strength()),
    sugar: tenths(batch.sweetness()),
    acid: tenths(batch.acidity()),
    vinegar: tenths(batch.acidity() * batch.vinegar_share()),
  }
}

// Whether it stood well above its start when it was baked.
pub fn Dough.has_risen(self) -> Bool { @rise >= 50 }

fn percent(share: F64) -> Percent { (share * 100.0).round().to_int_clamped(0, 200) }

fn tenths(grams: F64) -> Tenths { (grams * 10.0).round().to_int_clamped(0, 10_000) }
