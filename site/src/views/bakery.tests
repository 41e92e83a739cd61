import json
import test_tabs { css, wait }
import ../rules/recipe { Recipe }
import ../rules/opening { inherited_kitchen }
import ../helpers { bake, color_on_bench, open_kitchen, set_amounts, slider }

with test_tabs

test "before any baking, the bakery says what to do" {
  set_time_limit(180s)
  tab = open_kitchen()
  tab.click("Bakery")
  expect tab.is_visible("The baker’s bench is bare")
  expect tab.texts(css(".best")).all(it => it == "Untried")
  tab.click("Bake a Dark rye")
  tab.click("Boris 250 g")
  tab.click("Bake and slice")
  expect tab.is_visible("No. 1, Dark rye") and not tab.is_visible("The baker’s bench is bare")
  expect tab.has_text(css("#recipe"), "100 g of Boris")
}

test "an order keeps its best score, and an earlier loaf can be sliced again" {
  set_time_limit(180s)
  tab = open_kitchen()
  bake(tab, 100, 9)
  tab.click("Kitchen")
  bake(tab, 20, 2)
  expect tab.texts(css(".best")) == ["Best: 100", "Untried", "Untried", "Untried", "Untried"]
  expect tab.has_text(css("#rosettes"), "You have 1 of 5.")
  expect tab.texts(css("#bread-book tbody tr:last-child td")).join(" | ")
    == "Country loaf | 100 | 1 | 8 | Agnes | 100 | 500 | 0 | 0 | 350 | 73 | 9 | 0 | Not a fault in it"
  expect tab.texts(css("#score")) == ["0"]
  tab.click("Slice loaf 1, Country loaf")
  expect tab.texts(css("#score")) == ["100"]
}

test "the card and the book give a loaf's whole recipe, which outlasts a reload" {
  set_time_limit(180s)
  tab = open_kitchen()
  tab.click("Bake")
  amounts = [
    ("Starter", 200), ("Whole wheat", 100), ("Rye", 50), ("Water", 425), ("Warm proof", 8),
    ("Cold proof", 12),
  ]
  set_amounts(tab, amounts)
  tab.click("Bake and slice")
  tab.reload()
  tab.click("Bakery")
  expect tab.texts(css("#recipe")) == [
    "200 g of Agnes, 350 g of white, 100 g of whole wheat, 50 g of rye, 425 g of water, 8 h warm, 12 h cold and 88% hydration",
  ]
  expect tab.texts(css("#bread-book th"))[5..13].join(" | ")
    == "Starter (g) | White (g) | Whole wheat (g) | Rye (g) | Water (g) | Hydration (%) | Warm (h) | Cold (h)"
  expect tab.texts(css("#bread-book td"))[5..13].join(" ") == "200 350 100 50 425 88 8 12"
  tab.click("Bake a Country loaf")
  tab.click("Boris 250 g")
  for (label, amount) in amounts { expect tab.value(slider(label)) == "{amount}" }
}

test "each loaf's score is in the book at any width, without scrolling sideways" {
  set_time_limit(180s)
  tab = open_kitchen()
  bake(tab, 100, 9)
  tab.click("Kitchen")
  bake(tab, 20, 2)
  for width in [320, 375, 768, 770, 820, 900, 980, 1280] {
    tab.resize(width, 800)
    book = tab.bounding_box(css("#bread-book"))
    expect not tab.overflows_horizontally(css("html"))
    for (row, score) in [(1, "0"), (2, "100")] {
      cell = css("#bread-book tbody tr:nth-child({row}) td:nth-child(2)")
      box = tab.bounding_box(cell)
      expect tab.texts(cell) == [score] and tab.is_visible(cell)
      expect book.x <= box.x and box.x + box.width <= book.x + book.width
    }
  }
}

// A tab that the browser has put to sleep hears only where another tab ended up.
test "a loaf that another tab undid and baked again is sliced afresh" {
  set_time_limit(180s)
  var elsewhere = inherited_kitchen()
  elsewhere.apply(:bake(:agnes, Recipe(:country, 100, 9)))
  tab = open_kitchen()
  bake(tab, 100, 2)
  wait(1s)

  // At 85 mm up, a flat loaf leaves the dark green wall in sight.
  expect color_on_bench(tab, 0.0, 85.0).0 < 100
  tab.store(:local, "kitchen", json.encode(elsewhere))
  wait(1s)
  expect tab.texts(css(".measured"))[0] == "113 mm"
  expect color_on_bench(tab, 0.0, 85.0).0 > 130
}
