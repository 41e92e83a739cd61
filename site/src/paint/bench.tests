import json
import test_tabs { BrowserTab, css, wait }
import ../rules/crumb { outline_of }
import ../rules/dough { Dough }
import ../rules/fixtures { baked }
import ../rules/gauge { Measures, measure }
import ../rules/recipe { Recipe }
import ../rules/opening { inherited_kitchen }
import ../helpers { bake, color_on_bench, open_kitchen }

with test_tabs

test "the picture is of the slice that was measured" {
  set_time_limit(180s)
  measured = baked(inherited_kitchen(), :agnes, Recipe(:country, 100, 4))
  tab = open_kitchen()
  bake(tab, 100, 4)
  wait(1s)

  // The crumb's blue is about 200, and a hole's is well below that.
  for bubble in Crumb(measured.dough).bubbles[..12] {
    center = center_of(bubble)
    expect 60 < color_on_bench(tab, center.x, center.y).2 < 160
  }

  // The seam lies on 3 mm of crust.
  expect color_on_bench(tab, 0.0, 3.0 + F64(measured.measures.seam) / 2.0).0 > 180
}

fn center_of(hole: [Point]) -> Point {
  count = F64(hole.size)
  Point { x: hole.sum(it => it.x) / count, y: hole.sum(it => it.y) / count }
}

// Shows a made-up country loaf of this dough, whose only fault is its widest hole.
fn open_holey_loaf(dough: Dough) -> BrowserTab {
  var kitchen = inherited_kitchen()
  kitchen.apply(:bake(:agnes, Recipe(:country, 100, 9)))
  faultless = kitchen.loaves[0]
  measures = Measures { ..faultless.measures, hole: measure(dough).hole }
  saved = json.encode(kitchen)
    .replace(json.encode(faultless.dough), json.encode(dough))
    .replace(json.encode(faultless.measures), json.encode(measures))
  tab = open_kitchen()
  tab.store(:local, "kitchen", saved)
  tab.click("Bakery")
  wait(1s)
  tab
}

fn is_chalked(tab: BrowserTab, spot: Point) -> Bool {
  (red, green, _) = color_on_bench(tab, spot.x, spot.y)
  red > 220 and green < 120
}

fn toward(from: Point, angle: F64, distance: F64) -> Point {
  Point { x: from.x + distance * angle.cos(), y: from.y + distance * angle.sin() }
}

// Whether there's chalk within 5 mm outside a hole, in each of eight directions.
fn is_ringed(tab: BrowserTab, hole: [Point]) -> Bool {
  center = center_of(hole)
  distances = List.filled_by(10, step => shape.span(hole) / 2.0 + 0.5 * F64(step))
  angles = List.filled_by(8, eighth => tau * F64(eighth) / 8.0)
  angles.all(angle => distances.any(it => is_chalked(tab, toward(center, angle, it))))
}

test "the chalk rings the hole that the card measures, and neither of its rivals" {
  set_time_limit(180s)

  // In the second dough, the widest hole isn't the first that was blown, nor the largest by area.
  (luck, rise, widest) = each((1, 53, 23), (645, 36, 21))
  dough = Dough { luck, rise, strength: 93, sugar: 296, acid: 17, vinegar: 7 }
  tab = open_holey_loaf(dough)
  expect tab.texts(css("#headline")) == ["“Too big a hole.”"]
  expect tab.texts(css(".largest .measured")) == ["{widest} mm"]
  rivals = Crumb(dough).bubbles[..3]
  expect rivals.count(it => shape.span(it).round() == F64(widest)) == 1
  for hole in rivals {
    expect is_ringed(tab, hole) == (shape.span(hole).round() == F64(widest))
  }
}

test "every slice fits its picture, stands clear of the ruler, and is no taller than it" {
  set_time_limit(180s)
  water = each(300, 450)

  // Beyond these strengths, the gluten changes nothing.
  for strength in 35..=85 {
    for rise in 0..=200 by 5 {
      dough = Dough { luck: 1, rise, strength, water, sugar: 0, acid: 0, vinegar: 0 }
      for corner in outline_of(dough) {
        expect 2.0 * corner.x.abs() < F64(face_width) and corner.y < F64(face_height)
        expect middle + units_a_millimeter * corner.x > 90.0
        expect base - units_a_millimeter * corner.y > 12.0
      }
    }
  }
}
