import test_tabs { css }
import ../helpers { bake, choose, date, open_kitchen, set_amounts }

with test_tabs

test "a rushed loaf is told its largest fault, and its score adds up" {
  set_time_limit(180s)
  tab = open_kitchen()
  bake(tab, 100, 4)
  expect tab.texts(css(".measured"))
    == ["67 mm", "26%", "21 mm", "5 mm", "1.2 g/kg", "0.4 g/kg", "86%"]

  // It misses by 28, 16, 2, 3, 28 and 6 units, at 0.9, 1.2, 2, 1.5, 0.7 and 1 point each.
  expect tab.texts(css(".lost")) == ["−26", "−20", "−4", "−5", "−20", "−6", "✓"]
  expect tab.texts(css("#score")) == ["19"] and not tab.is_visible("Rosette")
  expect tab.texts(css("#headline")) == ["“Too flat.”"]
  expect tab.texts(css(".largest dt span")) == ["Height"]
  expect tab.has_text(css("#advice"), "Height is 67 mm, and I asked for at least 95 mm.")
  expect tab.texts(css("#recipe"))
    == ["100 g of Agnes, 500 g of white, 350 g of water, 4 h warm, no cold proof and 73% hydration"]
  expect tab.is_visible("Baked on day 8")
  expect tab.texts(css("#leaders")) == ["Led by humble yeast and pioneer beads"]
}

test "of two rows that lose the same, she names the one that's drawn higher" {
  set_time_limit(180s)
  tab = open_kitchen()
  bake(tab, 50, 7)
  expect tab.texts(css(".measurement dt span")) == [
    "Height", "Air in the crumb", "Widest hole", "Gummy seam", "Sourness", "Vinegar", "Crust color",
  ]
  expect tab.texts(css(".lost")) == ["−14", "−6", "✓", "✓", "−14", "−4", "✓"]
  expect tab.texts(css("#headline")) == ["“Too flat.”"]
  expect tab.texts(css(".largest dt span")) == ["Height"]
}

test "the card has the targets of the loaf's own order" {
  set_time_limit(180s)
  tab = open_kitchen()
  tab.click("Bakery")
  tab.click("Bake a Dark rye")
  tab.click("Bake and slice")
  expect tab.texts(css(".measurement dt small")) == [
    "at least 70 mm", "at least 35%", "at most 19 mm", "at most 2 mm", "6.0 to 9.0 g/kg",
    "at least 2.8 g/kg", "at least 76%",
  ]
}

test "README.md's first loaf goes just as it's shown" {
  set_time_limit(180s)
  tab = open_kitchen()
  for button in ["Bake", "Bake and slice"] { tab.click(button) }
  expect tab.is_visible("No. 1, Country loaf")
  expect tab.has_text(css("#recipe"), "100 g of Agnes")
    and tab.has_text(css("#recipe"), " 6 h warm")
  expect tab.texts(css("#headline")) == ["“Too bland.”"] and tab.texts(css("#score")) == ["76"]
  expect tab.texts(css("#advice"))[0].ends_with("Try a warm proof of 9 h, for a score of 100.")
  for button in ["Undo", "Bake a Country loaf"] { tab.click(button) }
  tab.type("Warm proof", "9")
  tab.click("Bake and slice")
  expect tab.texts(css("#score")) == ["100"] and tab.is_visible("Rosette")
}

test "following the advice wins a rosette" {
  set_time_limit(180s)
  tab = open_kitchen()
  bake(tab, 100, 13)
  expect tab.texts(css("#headline")) == ["“Too pale.”"]
  expect tab.has_text(css("#advice"), "Try a warm proof of 10 h, for a score of 100.")
  tab.click("Undo")
  tab.click("Kitchen")
  bake(tab, 100, 10)
  expect tab.texts(css("#headline")) == ["“Not a fault in it.”"] and tab.is_visible("Rosette")
}

test "undoing a loaf and using less starter, as she says, makes it taller" {
  set_time_limit(180s)
  tab = open_kitchen()
  choose(tab, "Clover")
  bake(tab, 100, 12)
  expect tab.texts(css("#score")) == ["66"] and tab.texts(css(".measured"))[0] == "75 mm"
  expect tab.has_text(css("#advice"), "Try 50 g of starter, for a score of 88.")
  tab.click("Undo")
  tab.click("Kitchen")
  bake(tab, 50, 12)
  expect tab.texts(css("#score")) == ["88"] and tab.texts(css(".measured"))[0] == "91 mm"
}

test "of a dough that hardly rose, the page says just that the acid ate its gluten" {
  set_time_limit(180s)
  tab = open_kitchen()
  tab.click("Bakery")
  tab.click("Bake a Dark rye")
  tab.click("Clover 250 g")
  tab.type("Starter", "200")
  tab.type("Warm proof", "16")
  tab.type("Cold proof", "48")
  tab.click("Bake and slice")
  expect tab.texts(css("#advice")) == [
    "Air in the crumb is 4%, and I asked for at least 35%. The acid ate its gluten. Try a warm proof of 10 h.",
  ]
}

test "36 hours in the cold, as she says, wins Boris a rosette, and takes no time" {
  set_time_limit(180s)
  tab = open_kitchen()
  choose(tab, "Boris")
  tab.click("Bake")
  tab.type("Order", "Dark rye")
  tab.type("Starter", "50")
  tab.type("Warm proof", "3")
  tab.click("Bake and slice")
  expect tab.texts(css("#headline")) == ["“Too bland.”"] and tab.texts(css("#score")) == ["0"]
  expect tab.texts(css("#advice"))[0].ends_with("Try a cold proof of 36 h, for a score of 100.")
  tab.click("Undo")
  tab.click("Bake a Dark rye")
  tab.type("Cold proof", "36")
  tab.click("Bake and slice")
  measured = tab.texts(css(".measured"))
  expect measured[0] == "71 mm" and measured[4] == "6.4 g/kg" and measured[5] == "3.7 g/kg"
  expect tab.texts(css("#score")) == ["100"] and tab.is_visible("Rosette")
  tab.click("Kitchen")
  expect date(tab) == "Day 8, noon"
}

test "all white flour scores what she said, and a saved loaf keeps those words" {
  set_time_limit(180s)
  tab = open_kitchen()
  tab.click("Bake")
  set_amounts(tab, [("Rye", 500), ("Water", 300), ("Warm proof", 9)])
  tab.click("Bake and slice")
  saved = tab.stored(:local, "kitchen")
  tab.click("Undo")
  tab.click("Bake a Country loaf")
  set_amounts(tab, [("Rye", 0)])
  tab.click("Bake and slice")
  expect tab.texts(css("#score")) == ["100"]
  tab.store(:local, "kitchen", saved)
  tab.reload()
  tab.click("Bakery")
  expect tab.texts(css("#score, #advice")) == [
    "Height is 68 mm, and I asked for at least 95 mm. Timing won’t mend this. Try all white flour, for a score of 100.",
    "60",
  ]
}
