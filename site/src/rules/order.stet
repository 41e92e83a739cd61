// The loaves that the village has asked for, and what each has to measure.
import json { Json }
import ./gauge { Gauge }
import ./paste { Grams }

// `rye` is the least that its dough may have.
pub table Order | label: Str        | customer: Str           | rye: Grams {
  country       | "Country loaf"    | "the baker’s own table" | 0
  nursery       | "Nursery loaf"    | "the schoolteacher"     | 0
  dairy         | "Buttermilk loaf" | "the dairymaid"         | 0
  harbor        | "Harbor sour"     | "the ferryman"          | 0
  dark          | "Dark rye"        | "the miller"            | 300
}

pub Order is Json

pub table wish(order: Order) -> Str {
  :country => "Well risen, with a gentle tang. Nothing clever."
  :nursery => "As tall as a hat, and so mild that no child pulls a face."
  :dairy   => "Properly sour, but smooth like yogurt. No vinegar."
  :harbor  => "Sharp enough to taste through the fog, and still no brick."
  :dark    => "Tangy, nearly black, and lighter than it looks."
}

pub table hint(order: Order) -> Str {
  :country => "Any lively starter with mixed bacteria will do, if you time the proof."
  :nursery => "Baker’s yeast and pioneer beads like small, frequent, white feedings."
  :dairy   => "Yogurt rods take over by the hearth. Keep little, or their acid stalls the yeast."
  :harbor  => "Vinegar rods come in rye but thrive on white, and are sharpest in a stiff paste."
  :dark    => "Humble yeast lifts sour rye, if it’s warm enough and often fed."
}

// Both ends are allowed, and none means that there's no limit on that side.
pub data Target { least: Int? = none, most: Int? = none }

pub table target(order: Order, gauge: Gauge) -> Target {
  :country | :height   => Target { least: 95 }
  :nursery | :height   => Target { least: 112 }
  :dairy   | :height   => Target { least: 100 }
  :harbor  | :height   => Target { least: 90 }
  :dark    | :height   => Target { least: 70 }
  :nursery | :air      => Target { least: 48 }
  :dark    | :air      => Target { least: 35 }
  _        | :air      => Target { least: 42 }
  _        | :hole     => Target { most: 19 }
  _        | :seam     => Target { most: 2 }
  :country | :sourness => Target { least: 40, most: 65 }
  :nursery | :sourness => Target { most: 35 }
  :dairy   | :sourness => Target { least: 65, most: 100 }
  :harbor  | :sourness => Target { least: 85, most: 130 }
  :dark    | :sourness => Target { least: 60, most: 90 }
  :country | :vinegar  => Target { least: 10, most: 26 }
  :nursery | :vinegar  => Target { most: 9 }
  :dairy   | :vinegar  => Target { most: 6 }
  :harbor  | :vinegar  => Target { least: 44 }
  :dark    | :vinegar  => Target { least: 28 }
  :dark    | :browning => Target { least: 76 }
  _        | :browning => Target { least: 55 }
}

pub fn Target.show(self, gauge: Gauge) -> Text {
  match (@least, @most) {
    (some(least), some(most)) => "{gauge.number(least)} to {gauge.show(most)}"
    (some(least), none) => "at least {gauge.show(least)}"
    (none, some(most)) => "at most {gauge.show(most)}"
    (none, none) => "anything"
  }
}
