import test_tabs { css, wait }
import ../rules/crumb { Crumb }
import ../rules/recipe { Recipe }
import ../rules/opening { inherited_kitchen }
import ../helpers { bake, color_in, offered, open_kitchen, vitals }

with test_tabs

test "baking takes starter from the jar, and shows the loaf" {
  set_time_limit(180s)
  tab = open_kitchen()
  tab.click("Bake")
  tab.type("Starter", "135")
  expect tab.has_text(css(".outcome"), "Agnes keeps 115 g.")
  tab.click("Bake and slice")
  expect tab.is_visible(css("#bench"))
  tab.click("Kitchen")
  expect vitals(tab)[0] == "115 g"
}

test "a recipe is cut down to what's in the jar, and too little can't be baked" {
  set_time_limit(180s)
  tab = open_kitchen()
  bake(tab, 200, 6)
  tab.click("Kitchen")
  tab.click("Bake")
  expect tab.value("Starter") == "50" and tab.value("Proof") == "6"
  expect tab.has_text(css(".outcome"), "This empties Agnes")
  tab.type("Starter", "31")
  tab.click("Bake and slice")
  tab.click("Kitchen")
  tab.click("Bake")
  expect tab.is_disabled("Bake and slice")
  tab.click("Boris 250 g")
  expect not tab.is_disabled("Bake and slice")
}

test "the recipe of a loaf that was undone is offered again, until a reload" {
  set_time_limit(180s)
  tab = open_kitchen()
  tab.click("Bake")
  tab.type("Order", "Harbor sour")
  tab.type("Starter", "150")
  tab.type("Proof", "11")
  tab.click("Bake and slice")
  tab.click("Undo")
  expect offered(tab, "Bake a Dark rye") == ["dark", "150", "11"]
  tab.click("Kitchen")
  expect offered(tab, "Bake") == ["harbor", "150", "11"]
  tab.reload()
  expect offered(tab, "Bake") == ["country", "100", "6"]
}

test "the picture is of the slice that was measured" {
  set_time_limit(180s)
  var kitchen = inherited_kitchen()
  kitchen.apply(:bake(:agnes, Recipe(:country, 100, 4)))
  measured = kitchen.loaves[0]
  tab = open_kitchen()
  bake(tab, 100, 4)
  wait(1s)

  // The crumb's blue is about 200, and a hole's is well below that.
  for bubble in Crumb(measured.dough).bubbles[..12] {
    x = bubble.sum(it => it.x) / F64(bubble.size)
    y = bubble.sum(it => it.y) / F64(bubble.size)
    expect 60 < color_in(tab, css("#bench"), 900.0, 440.0 + 2.9 * x, 404.0 - 2.9 * y).2 < 160
  }

  seam_middle = 404.0 - 2.9 * (3.0 + F64(measured.measures.seam) / 2.0)
  expect color_in(tab, css("#bench"), 900.0, 440.0, seam_middle).0 > 180
}
