import test_tabs { BrowserTab, css }
import ../helpers { open_phone, slider }

with test_tabs

fn habit(tab: BrowserTab) -> List<Text> {
  ["Keep", "Flour", "Water"].map(label => tab.value(label)) + tab.texts(css(".slider b"))
}

// Puts a finger on a slider, `x` pixels from its left end, and moves it by so many pixels.
fn swipe(tab: BrowserTab, target: Str, x: F64, right: F64, down: F64) {
  y = tab.bounding_box(target).height / 2.0
  tab.finger_down(target, x, y)
  tab.finger_move(target, x + right, y + down)
  tab.finger_up()
}

test "a swipe up from a habit's slider only scrolls" {
  set_time_limit(180s)
  tab = open_phone(390, 844)
  for label in ["Keep", "Flour", "Water"] {
    top = tab.bounding_box(label).y
    swipe(tab, label, 2.0, 0.0, -200.0)
    expect tab.bounding_box(label).y < top - 100.0
  }

  expect habit(tab) == ["50", "100", "100", "50 g", "100 g", "100 g"] and tab.is_disabled("Undo")
  tab.reload()
  expect habit(tab) == ["50", "100", "100", "50 g", "100 g", "100 g"]
}

test "a finger slides a handle sideways, and one Undo puts it back" {
  set_time_limit(180s)
  tab = open_phone(390, 844)
  middle = tab.bounding_box("Keep").width / 2.0
  swipe(tab, "Keep", middle, middle, 0.0)
  expect habit(tab) == ["100", "100", "100", "100 g", "100 g", "100 g"]
  tab.tap("Undo")
  expect habit(tab) == ["50", "100", "100", "50 g", "100 g", "100 g"] and tab.is_disabled("Undo")
}

test "a swipe up from a dialog's slider leaves its amount" {
  set_time_limit(180s)
  tab = open_phone(375, 500)
  tab.tap("Bake")
  swipe(tab, slider("Starter"), 2.0, 0.0, -100.0)
  expect tab.value(slider("Starter")) == "100" and tab.texts(css("dialog .slider b"))[0] == "100 g"
}
