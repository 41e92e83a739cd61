// What the baker measures. The first four are read off the very slice that the page draws.
import json { Json }
import ./bubbles { crust_thickness }
import ./crumb { Crumb, outline_of }
import ./dough { Dough }
import ./shape { Point }

pub table Gauge | label: Str         | unit: Str | is_in_tenths: Bool {
  height        | "Height"           | " mm"     | false
  air           | "Air in the crumb" | "%"       | false
  hole          | "Widest hole"      | " mm"     | false
  seam          | "Gummy seam"       | " mm"     | false
  sourness      | "Sourness"         | " g/kg"   | true
  vinegar       | "Vinegar"          | " g/kg"   | true
  browning      | "Crust color"      | "%"       | false
}

pub fn Gauge.number(self, value: Int) -> Text {
  if @is_in_tenths { "{value / 10}.{value % 10}" } else { "{value}" }
}

pub fn Gauge.show(self, value: Int) -> Text { "{@number(value)}{@unit}" }

pub type Measure = Int where 0 <= it <= 10_000

pub data Measures {
  height: Measure,
  air: Measure,
  hole: Measure,
  seam: Measure,
  sourness: Measure,
  vinegar: Measure,
  browning: Measure,
}

pub Measures is Json

pub fn Measures.new(dough: Dough, crumb: Crumb) -> Measures {
  Measures {
    height: rounded(height(crumb.outline)),
    air: rounded(100.0 * crumb.bubbles.sum(it => shape.area(it)) / shape.area(crumb.outline)),
    hole: crumb.bubbles.map(it => rounded(shape.span(it))).max() else 0,
    seam: rounded(seam(crumb)),
    sourness: dough.acid,
    vinegar: dough.vinegar,
    // It's the sugar that the microbes left that browns.
    browning: rounded(100.0 * (1.0 - (-F64(dough.sugar) / 150.0).exp())),
  }
}

pub fn measure(dough: Dough) -> Measures { Measures(dough, Crumb(dough)) }

// How a dough would measure if its bubbles fell perfectly. It's quick, since it blows none.
pub fn measure_at_best(dough: Dough) -> Measures {
  claim if measure(dough) returns real { result == Measures { ..real, air: 100, hole: 0, seam: 0 } }

  solid = Measures(dough, Crumb { outline: outline_of(dough), bubbles: [] })
  Measures { ..solid, air: 100, hole: 0, seam: 0 }
}

pub fn Measures.on(self, gauge: Gauge) -> Measure {
  match gauge {
    :height => @height
    :air => @air
    :hole => @hole
    :seam => @seam
    :sourness => @sourness
    :vinegar => @vinegar
    :browning => @browning
  }
}

fn height(outline: [Point]) -> F64 {
  var top = 0.0
  for corner in outline { top = max(top, corner.y) }
  top
}

fn lowest(bubble: [Point]) -> F64 {
  var bottom = bubble[0].y
  for corner in bubble { bottom = min(bottom, corner.y) }
  bottom
}

// How far above the bottom crust the crumb first gets to be a tenth air. It's a seam only in the
// lower third, and a loaf that's solid beyond that is simply dense.
fn seam(crumb: Crumb) -> F64 {
  deepest = height(crumb.outline) / 3.0
  spans = crumb.bubbles.map(it => (lowest(it), height(it)))
  var depth = 0.0
  while depth < deepest {
    y = crust_thickness + depth + 0.5
    var air = 0.0
    for index, (bottom, top) in spans {
      if bottom <= y < top { air += shape.width_at(crumb.bubbles[index], y) }
    }

    if air >= 0.1 * shape.width_at(crumb.outline, y) { break }
    depth += 1.0
  }

  depth
}

fn rounded(value: F64) -> Measure { value.round().to_int_clamped(0, 10_000) }
