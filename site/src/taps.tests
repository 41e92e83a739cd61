import test_tabs { BoundingBox, BrowserTab, css, wait }
import ./helpers { choose, open_phone, vitals }

with test_tabs

// Clover is empty, and Agnes is chosen.
fn open_with_room(width: Int, height: Int) -> BrowserTab {
  tab = open_phone(width, height)
  choose(tab, "Clover")
  tab.click("Discard")
  tab.type("Amount", "250")
  tab.click("Discard 250 g")
  choose(tab, "Agnes")
  tab
}

// Scrolls until the target's foot is `y` pixels from the top of the window.
fn scroll_to(tab: BrowserTab, target: Str, y: F64) {
  tab.hover(target)
  box = tab.bounding_box(target)
  tab.scroll_by(target, 0.0, box.y + box.height - y)
}

// Taps whatever is now in a box, at a share of its width.
fn tap_in(tab: BrowserTab, box: BoundingBox, share: F64) {
  page = tab.bounding_box(css("html"))
  tab.finger_down(css("html"), box.x + share * box.width, box.y + box.height / 2.0 - page.y)
  tab.finger_up()
}

// Returns the box of "Split in two", once it has been tapped.
fn split(tab: BrowserTab) -> BoundingBox {
  tab.tap("Blend")
  tab.tap("Clover room for 350 g")
  button = tab.bounding_box("Split in two")
  tab.tap("Split in two")
  button
}

fn upkeep(tab: BrowserTab, jar: Str) -> List<Text> {
  choose(tab, jar)
  [vitals(tab)[0]] + ["Keep", "Flour", "Water"].map(field => tab.value(field))
}

test "a double tap on Split in two makes twins, which one Undo takes back" {
  set_time_limit(180s)
  (width, height) = each((390, 844), (360, 740))
  tab = open_with_room(width, height)
  scroll_to(tab, "Blend", F64(height))
  button = split(tab)
  wait(each(80ms, 250ms))
  tap_in(tab, button, 0.5)
  wait(1s)
  for jar in ["Clover", "Agnes"] { expect upkeep(tab, jar) == ["124 g", "50", "100", "100"] }
  tab.tap("Undo")
  expect upkeep(tab, "Agnes") == ["250 g", "50", "100", "100"] and tab.is_visible("Clover Empty")
}
