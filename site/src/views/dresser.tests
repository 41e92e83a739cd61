import test_tabs { BrowserTab, css }
import ../helpers { color_in, open_kitchen }

with test_tabs

// A jar's floor is at 408, and it's 0.28 higher for each milliliter.
fn color_at_level(tab: BrowserTab, x: F64, milliliters: F64) -> (Int, Int, Int) {
  color_in(tab, css("#shelf"), 900.0, x, 408.0 - 0.28 * milliliters)
}

fn is_wheat_paste(color: (Int, Int, Int)) -> Bool { color.0 > 150 and color.0 - color.2 > 50 }

test "each jar's tab gives its mood" {
  tab = open_kitchen()
  expect tab.texts(css(".dresser small")) == ["Rising", "At its peak", "Starving"]
}

test "Agnes is drawn at her 574 ml, above a band at her 250 g" {
  tab = open_kitchen()
  expect color_at_level(tab, 150.0, 250.0) == (208, 58, 44)
  expect is_wheat_paste(color_at_level(tab, 78.0, 560.0))
  expect not is_wheat_paste(color_at_level(tab, 78.0, 595.0))
}

test "a click on a jar chooses it" {
  tab = open_kitchen()
  tab.click(css("#shelf"))
  expect tab.texts(css(".dresser [aria-selected=true] strong")) == ["Boris"]
}
