import random
import test_tabs { BrowserTab, css }
import ../helpers { open_phone, slider }

with test_tabs

fn habit(tab: BrowserTab) -> List<Text> {
  ["Keep", "Flour", "Water"].map(label => tab.value(label)) + tab.texts(css(".slider b"))
}

// Puts a finger on a slider, `x` pixels from its left end, and moves it by so many pixels.
fn swipe(tab: BrowserTab, target: Str, x: F64, right: F64, down: F64) {
  y = tab.bounding_box(target).height / 2.0
  tab.finger_down(target, x, y)
  tab.finger_move(target, x + right, y + down)
  tab.finger_up()
}

test "a swipe up from a habit's slider only scrolls" {
  set_time_limit(180s)
  tab = open_phone(390, 844)
  for label in ["Keep", "Flour", "Water"] {
    top = tab.bounding_box(label).y
    swipe(tab, label, 2.0, 0.0, -200.0)
    expect tab.bounding_box(label).y < top - 100.0
  }

  expect habit(tab) == ["50", "100", "100", "50 g", "100 g", "100 g"] and tab.is_disabled("Undo")
  tab.reload()
  expect habit(tab) == ["50", "100", "100", "50 g", "100 g", "100 g"]
}

test "a finger slides a handle sideways, and one Undo puts it back" {
  set_time_limit(180s)
  tab = open_phone(390, 844)
  middle = tab.bounding_box("Keep").width / 2.0
  swipe(tab, "Keep", middle, middle, 0.0)
  expect habit(tab) == ["100", "100", "100", "100 g", "100 g", "100 g"]
  tab.tap("Undo")
  expect habit(tab) == ["50", "100", "100", "50 g", "100 g", "100 g"] and tab.is_disabled("Undo")
}

test "a tap, the keys and the mouse each move a handle after a swipe, which leaves it there" {
  set_time_limit(180s)
  tab = open_phone(390, 844)
  for (way, grams) in [("tap", "0"), ("key", "5"), ("mouse", "100")] {
    swipe(tab, "Keep", 150.0, 0.0, -50.0)
    match way {
      "tap" => {
        tab.finger_down("Keep", 2.0, 12.0)
        tab.finger_up()
      }
      "key" => tab.press_in("Keep", "right")
      else => tab.drag("Keep", css(".slider b", text: "5 g"))
    }

    swipe(tab, "Keep", 150.0, 0.0, 50.0)
    expect habit(tab) == [grams, "100", "100", "{grams} g", "100 g", "100 g"]
  }
}

test "a swipe up from a dialog's slider leaves its amount" {
  set_time_limit(180s)
  tab = open_phone(375, 500)
  tab.tap("Bake")
  swipe(tab, slider("Starter"), 2.0, 0.0, -100.0)
  expect tab.value(slider("Starter")) == "100" and tab.texts(css("dialog .slider b"))[0] == "100 g"
}

// This finds the controls itself, so it covers one that's added later. A real swipe is seldom
// straight, so each is drawn with a slant.
test "a swipe up or down changes nothing, whichever control it begins on and wherever on it" {
  set_time_limit(180s)
  opener = each("", "Discard", "Blend", "Bake")
  tab = open_phone(390, 844)
  if opener != "" { tab.tap(opener) }
  area = if opener == "" { ".care" } else { "dialog[open]" }
  controls = css("{area} :is(input, select, button)")
  before = tab.screen()
  var rng = random.new(opener.size)
  for at in 0..tab.count(controls) {
    for down in [-80.0, 80.0] {
      (box, frame) = (tab.bounding_boxes(controls)[at], tab.bounding_box(css(area)))
      x = box.x - frame.x + 2.0 + rng.float() * (box.width - 4.0)
      y = box.y - frame.y + box.height / 2.0
      tab.finger_down(css(area), x, y)
      tab.finger_move(css(area), x + 80.0 * rng.float() - 40.0, y + down)
      tab.finger_up()
      expect tab.screen() == before and tab.stored(:local, "kitchen") is none
    }
  }
}

test "a finger that catches a scrolling page, or that creeps up a little, makes no tap" {
  place = Point { x: 50.0, y: 50.0 }
  tap = Landing { place, may_be_tap: true, amount: 35 }
  expect Finger.landed(tap).tapped(Point { x: 52.0, y: 47.0 }) == 35
  expect Finger.landed(tap).tapped(Point { x: 52.0, y: 40.0 }) is none
  expect Finger.landed(Landing { ..tap, may_be_tap: false }).tapped(place) is none
}
