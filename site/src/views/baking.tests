import test_tabs { BrowserTab, css }
import ../helpers { bake, discard, offered, open_kitchen, set_amounts, slider, vitals }

with test_tabs

test "baking takes starter from the jar, and shows the loaf" {
  set_time_limit(180s)
  tab = open_kitchen()
  tab.click("Bake")
  tab.type("Starter", "135")
  expect tab.has_text(css(".outcome"), "Agnes keeps 115 g.")
  tab.click("Bake and slice")
  expect tab.is_visible(css("#bench"))
  tab.click("Kitchen")
  expect vitals(tab)[0] == "115 g"
}

test "a recipe is cut down to what's in the jar, and too little can't be baked" {
  set_time_limit(180s)
  tab = open_kitchen()
  bake(tab, 200, 6)
  tab.click("Kitchen")
  tab.click("Bake")
  expect tab.value("Starter") == "50" and tab.value("Warm proof") == "6"
  expect tab.has_text(css(".outcome"), "This empties Agnes")
  tab.type("Starter", "31")
  tab.click("Bake and slice")
  tab.click("Kitchen")
  tab.click("Bake")
  expect tab.is_disabled("Bake and slice") and tab.texts(css("#hydration")) == ["–"]
  tab.click("Boris 250 g")
  expect not tab.is_disabled("Bake and slice")
}

test "the dialog says when a jar has too little, or else how warm the dough will rise" {
  set_time_limit(180s)
  tab = open_kitchen()
  discard(tab, "Agnes", 231)
  tab.click("Bake")
  expect tab.texts(css(".outcome")) == ["A loaf needs 20 g of starter. Feed Agnes first."]
  tab.click("Boris 250 g")
  expect tab.texts(css(".outcome")) == ["It rises at 25°C. Boris keeps 150 g."]
  set_amounts(tab, [("Cold proof", 4)])
  expect tab.texts(css(".outcome")) == ["It rises at 25°C, then at 8°C. Boris keeps 150 g."]
}

test "the recipe of a loaf that was undone is offered again, until a reload" {
  set_time_limit(180s)
  tab = open_kitchen()
  tab.click("Bake")
  tab.type("Order", "Harbor sour")
  tab.type("Starter", "150")
  tab.type("Warm proof", "11")
  tab.click("Bake and slice")
  tab.click("Undo")
  expect offered(tab, "Bake a Dark rye") == ["dark", "150", "11"]
  tab.click("Kitchen")
  expect offered(tab, "Bake") == ["harbor", "150", "11"]
  tab.reload()
  expect offered(tab, "Bake") == ["country", "100", "6"]
}

// The dialog's starter, whole wheat, rye, water, proofs and white flour.
fn amounts(tab: BrowserTab) -> Text {
  labels = ["Starter", "Whole wheat", "Rye", "Water", "Warm proof", "Cold proof"]
  (labels.map(it => tab.value(slider(it))) + tab.texts(css("#white"))).join(" ")
}

// Where a slider stops, when it's sent to its "home" or its "end".
fn stop(tab: BrowserTab, label: Str, key: Str) -> Text {
  tab.press_in(slider(label), key)
  tab.value(slider(label))
}

test "each amount has its range and its step" {
  set_time_limit(180s)
  tab = open_kitchen()
  tab.click("Bake")
  expect amounts(tab) == "100 0 0 350 6 0 500 g"
  for (label, stops) in [
    ("Whole wheat", "500 475 0"), ("Rye", "500 475 0"),
    ("Water", "450 425 300"), ("Cold proof", "48 44 0"),
  ] {
    expect ["end", "left", "home"].map(key => stop(tab, label, key)).join(" ") == stops
  }
}

test "the flours stop where the white runs out, and only another order resets them" {
  set_time_limit(180s)
  tab = open_kitchen()
  tab.click("Bake")
  set_amounts(tab, [("Whole wheat", 400), ("Water", 400), ("Cold proof", 12)])
  expect stop(tab, "Rye", "end") == "100" and stop(tab, "Whole wheat", "end") == "400"
  expect amounts(tab) == "100 400 100 400 6 12 0 g"
  tab.type("Order", "Dark rye")
  expect amounts(tab) == "100 0 300 400 6 12 200 g"
  expect stop(tab, "Rye", "home") == "300" and stop(tab, "Whole wheat", "end") == "200"
  set_amounts(tab, [("Whole wheat", 100)])
  tab.click("Bake and slice")
  tab.click("Undo")
  tab.click("Bake a Dark rye")
  expect amounts(tab) == "100 100 300 400 6 12 100 g"
  tab.click("Cancel")
  tab.click("Bake a Harbor sour")
  expect amounts(tab) == "100 0 0 400 6 12 500 g"
}

test "the hydration counts the chosen jar's own flour and water" {
  set_time_limit(180s)
  tab = open_kitchen()
  set_stiff_boris(tab)
  tab.click("Bake")

  // Boris has 25 g of water in 125 g, so 100 g of him bring it to 370 g in 580 g.
  expect tab.texts(css("#hydration")) == ["64%"]
  tab.click("Agnes 250 g")
  expect tab.texts(css("#hydration")) == ["73%"]
  set_amounts(tab, [("Starter", 200), ("Whole wheat", 100), ("Rye", 50), ("Water", 425)])
  expect tab.texts(css("#hydration")) == ["88%"]
}

fn set_stiff_boris(tab: BrowserTab) {
  tab.click("Boris At its peak")
  tab.type("Keep", "0")
  tab.type("Water", "25")
  tab.click("Feed Boris")
}

test "the dialog fits a phone, with nothing to scroll to" {
  set_time_limit(180s)
  tab = open_kitchen()
  tab.resize(360, 640)
  tab.click("Bake")
  tab.type("Order", "Harbor sour")
  set_amounts(tab, [("Cold proof", 48)])
  (frame, button) = (tab.bounding_box(css("dialog")), tab.bounding_box("Bake and slice"))
  expect frame.x >= 0.0 and frame.x + frame.width <= 360.0
  expect frame.y >= 0.0 and frame.y + frame.height <= 640.0
  expect tab.bounding_box(css("dialog h2")).y > frame.y
  expect button.y + button.height < frame.y + frame.height
  expect not tab.overflows_horizontally(css("dialog"))
}
