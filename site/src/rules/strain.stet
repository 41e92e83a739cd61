// The six microbes, and what each of them likes. The names are real, and the numbers are invented.
import json { Json }
import ./paste { Flour }

pub type Kind = yeast | bacterium

pub table Strain | kind: Kind | label: Str      | species: Str          | color: Literal {
  bakers         | :yeast     | "Baker’s yeast" | "S. cerevisiae"       | "#e9b03a"
  humble         | :yeast     | "Humble yeast"  | "K. humilis"          | "#d9713a"
  cellar         | :yeast     | "Cellar yeast"  | "S. uvarum"           | "#a8435b"
  pioneer        | :bacterium | "Pioneer beads" | "L. citreum"          | "#8dba5c"
  yogurt         | :bacterium | "Yogurt rods"   | "L. plantarum"        | "#3fa3a0"
  vinegar        | :bacterium | "Vinegar rods"  | "F. sanfranciscensis" | "#6470c4"
}

pub Strain is Json

pub table is_carried(strain: Strain, flour: Flour) -> Bool {
  :bakers or :yogurt  | :white or :wheat => true
  :humble             | :wheat or :rye   => true
  :cellar or :vinegar | :rye             => true
  :pioneer            | _                => true
  _                   | _                => false
}

// Temperatures are in degrees Celsius, and acid is in grams to a kilogram of paste.
pub data Tastes {
  // The share by which it grows in an hour, when everything suits it.
  growth: F64,
  best_warmth: F64,
  // The acidity at which it works at half speed.
  acid_limit: F64,
  favorite: Flour,
}

pub table tastes(strain: Strain) -> Tastes {
  :bakers  => Tastes { growth: 0.85, best_warmth: 31.0, acid_limit: 5.0, favorite: :white }
  :humble  => Tastes { growth: 0.56, best_warmth: 26.0, acid_limit: 12.0, favorite: :wheat }
  :cellar  => Tastes { growth: 0.36, best_warmth: 17.0, acid_limit: 8.0, favorite: :rye }
  :pioneer => Tastes { growth: 0.85, best_warmth: 24.0, acid_limit: 2.6, favorite: :white }
  :yogurt  => Tastes { growth: 0.85, best_warmth: 33.0, acid_limit: 8.0, favorite: :wheat }
  :vinegar => Tastes { growth: 0.5, best_warmth: 22.0, acid_limit: 11.0, favorite: :white }
}

// What a strain makes from a milligram of sugar. Gas is in microliters, and acids in milligrams.
pub data Products { gas: F64 = 0.0, lactic: F64 = 0.0, acetic: F64 = 0.0 }

pub table products(strain: Strain) -> Products {
  :bakers  => Products { gas: 190.0 }
  :humble  => Products { gas: 190.0 }
  :cellar  => Products { gas: 170.0, acetic: 0.02 }
  :pioneer => Products { gas: 30.0, lactic: 0.22, acetic: 0.06 }
  :yogurt  => Products { lactic: 0.75, acetic: 0.03 }
  :vinegar => Products { gas: 25.0, lactic: 0.45, acetic: 0.35 }
}

// How well a temperature suits it, from 0 to 1. Too much heat hurts sooner than too little.
pub fn Strain.comfort_in_warmth(self, celsius: F64) -> F64 {
  gap = celsius - tastes(self).best_warmth
  width = if gap > 0.0 { 8.0 } else { 13.0 }
  (-(gap / width).powi(2)).exp()
}

pub fn Strain.comfort_in_acid(self, acidity: F64) -> F64 {
  1.0 / (1.0 + (acidity / tastes(self).acid_limit).powi(3))
}

pub fn Strain.appetite_for(self, flour: Flour) -> F64 {
  if flour == tastes(self).favorite { 1.0 } else { 0.8 }
}
