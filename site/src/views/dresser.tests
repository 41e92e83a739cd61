import json
import test_tabs { BrowserTab, css, wait }
import ../rules/chemistry { Chemistry }
import ../rules/opening { inherited_kitchen }
import ../helpers { color_in, open_kitchen }

with test_tabs

// A jar's floor is at 408, and it's 0.28 higher for each milliliter.
fn color_at_level(tab: BrowserTab, x: F64, milliliters: F64) -> (Int, Int, Int) {
  color_in(tab, css("#shelf"), 900.0, x, 408.0 - 0.28 * milliliters)
}

fn is_wheat_paste(color: (Int, Int, Int)) -> Bool { color.0 > 150 and color.0 - color.2 > 50 }

test "each jar's tab gives its mood" {
  tab = open_kitchen()
  expect tab.texts(css(".dresser small")) == ["Rising", "At its peak", "Starving"]
}

test "Agnes is drawn at her 574 ml, above a band at her 250 g" {
  tab = open_kitchen()
  expect color_at_level(tab, 150.0, 250.0) == (208, 58, 44)
  expect is_wheat_paste(color_at_level(tab, 78.0, 560.0))
  expect not is_wheat_paste(color_at_level(tab, 78.0, 595.0))
}

test "no label hides the top of a paste, even one that has nearly reached the rim" {
  set_time_limit(180s)
  var kitchen = inherited_kitchen()
  kitchen.apply(:pour(:boris, :agnes, 100))
  batch = kitchen.jar(:agnes).batch
  tab = open_kitchen()
  for milliliters in [850, 920, 1000, 1050] {
    risen = Chemistry { ..batch.chemistry, gas: (milliliters - 350) * 1000 }
    saved = json.encode(kitchen).replace(json.encode(batch.chemistry), json.encode(risen))
    tab.store(:local, "kitchen", saved)
    wait(2s)
    for x in [125.0, 150.0, 175.0] {
      color = color_at_level(tab, x, F64(milliliters - 8))
      expect is_wheat_paste(color) and color.2 < 180
    }
  }
}

test "a click on a jar chooses it" {
  tab = open_kitchen()
  tab.click(css("#shelf"))
  expect tab.texts(css(".dresser [aria-selected=true] strong")) == ["Boris"]
}
