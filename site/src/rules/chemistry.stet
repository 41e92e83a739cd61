// What the microbes eat and what they leave. These are amounts and not concentrations, so that they
// can be shared out and added up along with the paste.
import json { Json }
import ./paste { Grams, Paste }

pub type Amount = Int where it >= 0

// Gas is in microliters, and the rest are in micrograms.
pub data Chemistry {
  sugar: Amount = 0,
  gluten: Amount = 0,
  lactic: Amount = 0,
  acetic: Amount = 0,
  gas: Amount = 0,
}

pub Chemistry is Json

// The micrograms of gluten in a gram of fresh white flour, which is the most there can be.
pub const full_gluten = 120_000

pub fn Chemistry.of_fresh(paste: Paste) -> Chemistry {
  Chemistry {
    sugar: paste.white * 60_000 + paste.wheat * 66_000 + paste.rye * 74_000,
    gluten: paste.white * full_gluten + paste.wheat * 100_000 + paste.rye * 66_000,
  }
}

pub fn Chemistry.add(edit self, other: Chemistry) {
  @sugar += other.sugar
  @gluten += other.gluten
  @lactic += other.lactic
  @acetic += other.acetic
  @gas += other.gas
}

// What's in `grams` of a paste that weighs `whole`.
pub fn Chemistry.portion(self, grams: Grams, whole: Grams) -> Chemistry {
  require whole > 0

  Chemistry {
    sugar: @sugar * grams / whole,
    gluten: @gluten * grams / whole,
    lactic: @lactic * grams / whole,
    acetic: @acetic * grams / whole,
    gas: @gas * grams / whole,
  }
}
