// The baker's judgment, which goes by a loaf's measurements and nothing else.
import ./gauge { Gauge, Measures }
import ./order { Order, target }

pub type Side = under | over

// `cost` is the tenths of a point that a loaf loses for each unit by which it misses.
pub table Fault | gauge: Gauge | side: Side | cost: Int | label: Str {
  flat          | :height      | :under     | 9         | "Too flat"
  dense         | :air         | :under     | 12        | "Too dense"
  cavernous     | :hole        | :over      | 20        | "Too big a hole"
  gummy         | :seam        | :over      | 15        | "Gummy at the base"
  bland         | :sourness    | :under     | 7         | "Too bland"
  sour          | :sourness    | :over      | 7         | "Too sour"
  blunt         | :vinegar     | :under     | 10        | "No bite"
  vinegary      | :vinegar     | :over      | 10        | "Too vinegary"
  pale          | :browning    | :under     | 7         | "Too pale"
}

pub const rosette_score = 95

// The points that this fault costs a loaf. They're rounded up, so that every miss costs something.
pub fn Fault.size(self, order: Order, measures: Measures) -> Int {
  claim result >= 0

  (wanted, measured) = (target(order, @gauge), measures.on(@gauge))
  miss = match @side {
    :under => (wanted.least else measured) - measured
    :over => measured - (wanted.most else measured)
  }

  (max(miss, 0) * @cost + 9) / 10
}

spec fn is_on_target(order: Order, measures: Measures, gauge: Gauge) -> Bool {
  (wanted, measured) = (target(order, gauge), measures.on(gauge))
  (wanted.least else measured) <= measured <= (wanted.most else measured)
}

// Whether this row of the scorecard loses most, and is the highest of any that tie. The card's rows
// are in the order of Gauge.all.
pub spec fn is_worst_row(order: Order, measures: Measures, gauge: Gauge) -> Bool {
  lost = points_lost(order, measures, gauge)
  every other: Gauge {
    if Int(other) < Int(gauge) {
      points_lost(order, measures, other) < lost
    } else {
      points_lost(order, measures, other) <= lost
    }
  }
}

pub fn largest_fault(order: Order, measures: Measures) -> Fault? {
  claim if result is some(named) {
    every other: Fault { other.size(order, measures) <= named.size(order, measures) }
  }

  // `max_by` takes the first of a tie, so this holds only while faults are listed in the card's
  // order.
  claim if result is some(named) { is_worst_row(order, measures, named.gauge) }

  // The baker never invents a fault, and never overlooks one.
  claim if result is some(named) { not is_on_target(order, measures, named.gauge) }
  claim (result is none) == (every gauge: Gauge { is_on_target(order, measures, gauge) })

  worst = try Fault.all.max_by(fault => fault.size(order, measures))
  if worst.size(order, measures) > 0 { worst } else { none }
}

pub fn points_lost(order: Order, measures: Measures, gauge: Gauge) -> Int {
  // A row of the card loses nothing if it's on target, and otherwise just what its one fault costs.
  claim (result == 0) == is_on_target(order, measures, gauge)
  claim every fault: Fault {
    if fault.gauge == gauge and fault.size(order, measures) > 0 {
      result == fault.size(order, measures)
    }
  }

  Fault.all.sum(fault => if fault.gauge == gauge { fault.size(order, measures) } else { 0 })
}

// What the card's rows lose in all. Unlike the score, it goes on counting past 100.
pub spec fn lost_on_card(order: Order, measures: Measures) -> Int {
  Gauge.all.sum(gauge => points_lost(order, measures, gauge))
}

pub fn total_lost(order: Order, measures: Measures) -> Int {
  claim result == lost_on_card(order, measures)

  Fault.all.sum(fault => fault.size(order, measures))
}

pub fn score(order: Order, measures: Measures) -> Int {
  claim result == max(100 - lost_on_card(order, measures), 0)

  max(100 - total_lost(order, measures), 0)
}

pub proof fn smaller_faults_lose_no_more(order: Order, better: Measures, worse: Measures) {
  require every fault: Fault { fault.size(order, better) <= fault.size(order, worse) }
  claim total_lost(order, better) <= total_lost(order, worse)
}
