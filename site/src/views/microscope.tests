import test_tabs { BrowserTab, css, wait }
import ../helpers { choose, color_in, open_kitchen }

with test_tabs

// How many points of a grid over the slide have this color.
fn sightings(tab: BrowserTab, color: (Int, Int, Int)) -> Int {
  var count = 0
  for x in 70..230 by 20 {
    for y in 70..230 by 20 {
      if color_in(tab, css("#slide"), 300.0, F64(x), F64(y)) == color { count += 1 }
    }
  }

  count
}

test "each strain's share is of its own kind" {
  set_time_limit(180s)
  tab = open_kitchen()

  // Agnes's yeasts fill 4 and 662 thousandths of their room, and her bacteria 264, 17 and 166.
  expect tab.texts(css(".share")) == ["1%", "99%", "none", "59%", "4%", "37%"]
}

test "a blended strain says which jar it came from" {
  set_time_limit(180s)
  tab = open_kitchen()
  choose(tab, "Clover")
  expect tab.texts(css(".origin"))[5] == "Look for it in rye flour."
  choose(tab, "Boris")
  tab.click("Blend")
  tab.click("Pour 50 g")
  choose(tab, "Clover")
  expect tab.texts(css(".origin"))[5] == "Came from Boris on day 8, and first in rye flour."
  expect tab.texts(css(".origin"))[0] == "Came in white flour on day 1."
}

test "a small pour leaves traces of its strains, and each strain says what it likes" {
  set_time_limit(180s)
  tab = open_kitchen()
  tab.click("Blend")
  tab.type("Amount", "10")
  expect tab.texts(css(".outcome"))
    == ["Agnes keeps 240 g. Boris will hold 260 g, with the microbes of both."]
  tab.click("Pour 10 g")
  choose(tab, "Boris")
  expect tab.texts(css(".share")) == ["trace", "4%", "96%", "3%", "trace", "97%"]
  expect tab.texts(css(".strain strong"))[..3] == ["Baker’s yeast", "Humble yeast", "Cellar yeast"]
  liked = tab.texts(css(".strain small:not(.origin)"))
  expect liked[0] == "Likes 31°C and white flour, and hates acid."
  expect liked[1].ends_with("and shrugs off acid.") and liked[2].ends_with("and bears some acid.")
}

test "cellar yeast shows on Boris's slide, and not on Clover's" {
  set_time_limit(180s)
  tab = open_kitchen()
  cellar_yeast = (0xa8, 0x43, 0x5b)
  choose(tab, "Boris")
  wait(1s)
  expect sightings(tab, cellar_yeast) > 0
  choose(tab, "Clover")
  wait(1s)
  expect sightings(tab, cellar_yeast) == 0
}
