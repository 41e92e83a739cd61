import test_tabs { BrowserTab, css, wait }
import ../helpers { choose, open_kitchen }

with test_tabs

// The chart is stretched sideways, and is always 208 pixels high.
fn color(tab: BrowserTab, x: F64, y: F64) -> (Int, Int, Int) {
  found = tab.color_at(css("#chart"), x / 840.0 * tab.bounding_box(css("#chart")).width, y)
  (found.r, found.g, found.b)
}

test "the chart ends at Agnes's rise of 130%, six hours after a feeding" {
  tab = open_kitchen()

  // The lane is 64 high for 200%, and an hour is 5 wide.
  expect color(tab, 838.0, 27.0) == (0xc9, 0xa2, 0x66)
  expect color(tab, 838.0, 19.0) == (0xf4, 0xeb, 0xd6)
  expect color(tab, 811.0, 55.0) == (0xd0, 0x3a, 0x2c)
}

test "the bacteria's lane is shared out as the chosen jar's bacteria are" {
  tab = open_kitchen()

  // Agnes has 59% pioneer beads and 37% vinegar rods, and Clover has only yogurt rods.
  expect color(tab, 838.0, 144.0 + 0.5 * 64.0) == (0x8d, 0xba, 0x5c)
  expect color(tab, 838.0, 144.0 + 0.7 * 64.0) == (0x64, 0x70, 0xc4)
  choose(tab, "Clover")
  wait(1s)
  expect color(tab, 838.0, 144.0 + 0.5 * 64.0) == (0x3f, 0xa3, 0xa0)
}
