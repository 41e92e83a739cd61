import random
import test_tabs { BoundingBox, BrowserTab, css, wait }
import ./helpers { choose, empty_clover, offer_split, open_phone, upkeep, vitals }

with test_tabs

// Scrolls until the target's foot is `y` pixels from the top of the window.
fn scroll_to(tab: BrowserTab, target: Str, y: F64) {
  tab.hover(target)
  box = tab.bounding_box(target)
  tab.scroll_by(target, 0.0, box.y + box.height - y)
}

// Taps whatever is now in a box, at a share of its width.
fn tap_in(tab: BrowserTab, box: BoundingBox, share: F64) {
  page = tab.bounding_box(css("html"))
  tab.finger_down(css("html"), box.x + share * box.width, box.y + box.height / 2.0 - page.y)
  tab.finger_up()
}

test "a double tap on Split in two makes twins, which one Undo takes back" {
  set_time_limit(180s)
  (width, height) = each((390, 844), (360, 740))
  tab = open_phone(width, height)
  empty_clover(tab)
  scroll_to(tab, "Blend", F64(height))
  offer_split(tab, is_by_finger: true)
  button = tab.bounding_box("Split in two")
  tab.tap("Split in two")
  wait(each(80ms, 250ms))
  tap_in(tab, button, 0.5)
  wait(1s)
  agnes = "Window 22°C | whole wheat | 50 | 100 | 100 | daily"
  for jar in ["Clover", "Agnes"] {
    choose(tab, jar)
    expect vitals(tab)[0] == "124 g" and upkeep(tab) == agnes
  }

  tab.tap("Undo")
  expect vitals(tab)[0] == "250 g" and upkeep(tab) == agnes and tab.is_visible("Clover Empty")
}

// All that a tap could change: the page, where the focus is, and the saved kitchen.
fn state(tab: BrowserTab) -> (Text, List<Text>, Text?) {
  (tab.screen(), tab.texts(css(":focus")), tab.stored(:local, "kitchen"))
}

// This finds each dialog's closing buttons itself, and scrolls one control after another behind
// them. A second tap seldom lands just where the first did, so its place and its delay are drawn.
test "a second tap on a button that closed a dialog changes nothing, whatever was behind it" {
  set_time_limit(300s)
  opener = each("Discard", "Blend", "Bake", "Start over")
  tab = open_phone(390, 844)
  empty_clover(tab)
  choose(tab, "Boris")
  (saved, buttons) = (state(tab).2, css("dialog[open] :is(footer, .confirm-buttons) button"))
  tab.click(opener)
  labels = tab.texts(buttons)
  expect labels.size >= 2
  tab.press("escape")
  var rng = random.new(opener.size)
  for label in labels {
    for foot in 660..=840 by 36 {
      tab.store(:local, "kitchen", saved)
      tab.click("Kitchen")
      choose(tab, "Boris")
      scroll_to(tab, opener, F64(foot))
      tab.tap(opener)
      button = tab.bounding_box(label)
      tab.tap(label)
      wait(Duration.from_ms(80 + rng.below(171)))
      once = state(tab)
      tap_in(tab, button, 0.1 + 0.8 * rng.float())
      wait(1s)
      expect state(tab) == once
    }
  }
}

test "a tap counts if it's later, elsewhere or in a dialog that's still open" {
  set_time_limit(180s)
  tab = open_phone(390, 844)
  empty_clover(tab)
  scroll_to(tab, "Blend", 844.0)
  offer_split(tab, is_by_finger: true)
  button = tab.bounding_box("Split in two")
  tab.tap("Split in two")
  wait(600ms)
  tap_in(tab, button, 0.5)
  expect tab.value("Flour") == "60"
  tab.tap("Bake")
  tab.tap("Boris 250 g")
  tab.tap("Clover 124 g")
  tab.tap("Cancel")
  tab.tap("Hearth 30°C")
  expect tab.texts(css(".care h2, .care [aria-pressed=true]"))[..2] == ["Clover", "Hearth 30°C"]
}
