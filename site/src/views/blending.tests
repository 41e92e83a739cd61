import test_tabs { BrowserTab, css, wait }
import ../helpers {
  bake, choose, date, discard, empty_clover, offer_split, open_kitchen, sit_through, upkeep, vitals,
  weights,
}

with test_tabs

test "a blend stops at what the other jar has room for" {
  tab = open_kitchen()
  tab.click("Blend")
  tab.type("Amount", "100")
  tab.click("Pour 100 g")
  expect weights(tab) == ["Boris 350 g", "Clover 250 g", "Agnes 150 g"]
  tab.click("Blend")
  expect tab.is_disabled("Pour 0 g")
  expect tab.texts(css(".outcome")) == ["Boris is full. Discard some of that jar first."]
  tab.click("Clover room for 100 g")
  expect tab.value("Amount") == "50"
  tab.click("Pour 50 g")
  expect weights(tab) == ["Boris 350 g", "Clover 300 g", "Agnes 100 g"]
}

test "opening a dialog stops the clock, so that the jar doesn't change behind it" {
  tab = open_kitchen()
  tab.click("A week")
  tab.click("Blend")
  stopped_at = date(tab)
  wait(2s)
  expect date(tab) == stopped_at
}

// Agnes and Clover have 100 g each, and Agnes is chosen.
fn open_twins() -> BrowserTab {
  tab = open_kitchen()
  empty_clover(tab)
  discard(tab, "Agnes", 50)
  offer_split(tab)
  tab.click("Split in two")
  tab
}

// The ledger's newest lines, without their numbers and dates.
fn newest_lines(tab: BrowserTab, count: Int) -> List<Text> {
  tab.click("Ledger")
  rows = tab.texts(css("#movements tbody td")).chunks(6).list()
  lines = rows[..count].map(row => "{row[3]}: {row[0]}, {row[4]} + {row[5]}")
  tab.click("Kitchen")
  lines
}

test "a split gives the twin half of its parent, and its place, its habit and its hunger" {
  set_time_limit(180s)
  tab = open_kitchen()
  empty_clover(tab)
  discard(tab, "Agnes", 50)
  choose(tab, "Boris")
  boris = (vitals(tab), upkeep(tab))
  choose(tab, "Agnes")
  offer_split(tab)
  tab.type("Amount", "7")
  expect tab.texts(css("#split"))
    == ["Or split it in two: each jar gets 100 g, and Agnes’s place and habit."]
  tab.click("Split in two")
  expect tab.count(css("dialog[open]")) == 0 and tab.texts(css(".care h2")) == ["Agnes"]
  expect newest_lines(tab, 2) == ["Agnes: Poured into Clover, 50 + 50", "Agnes: Discarded, 25 + 25"]

  shares = tab.texts(css(".share"))
  tab.reload()
  for name in ["Agnes", "Clover"] {
    choose(tab, name)
    expect vitals(tab) == ["100 g", "+0%", "3.1 g/kg", "6 h ago"]
    expect upkeep(tab) == "Window 22°C | whole wheat | 50 | 100 | 100 | daily"
    expect tab.texts(css("#next-feeding")) == ["Next in 18 h"]
    expect tab.texts(css(".share")) == shares
  }

  expect tab.texts(css(".origin")).count(it => it.starts_with("Came from Agnes on day 8")) == 5
  choose(tab, "Boris")
  expect (vitals(tab), upkeep(tab)) == boris and date(tab) == "Day 8, noon"
}

fn twins_read(tab: BrowserTab) -> List<Text> {
  ["Agnes", "Clover"].map(name => {
    choose(tab, name)
    vitals(tab)[..3].join(" ")
  })
}

test "twins read alike after an hour, at their peak and once they've been fed" {
  set_time_limit(180s)
  tab = open_twins()
  sit_through(tab, ["An hour"])
  expect twins_read(tab) == List.filled(2, "100 g +45% 3.6 g/kg")
  sit_through(tab, List.filled(5, "An hour"))
  expect twins_read(tab) == List.filled(2, "100 g +127% 5.4 g/kg")
  expect tab.is_visible("Agnes At its peak") and tab.is_visible("Clover At its peak")
  sit_through(tab, List.filled(3, "6 hours"))
  expect twins_read(tab) == List.filled(2, "250 g +129% 3.2 g/kg")
}

// The score, every measurement and the baker's words.
fn verdict(tab: BrowserTab) -> List<Text> { tab.texts(css("#score, .measured, #advice")) }

test "a loaf that's undone and baked from the twin is the same loaf" {
  set_time_limit(180s)
  tab = open_twins()
  bake(tab, 50, 9)
  expect tab.texts(css(".measured"))[0] == "103 mm" and tab.texts(css("#score")) == ["95"]
  expect tab.is_visible("“Too bland.”")
  first = verdict(tab)
  tab.click("Undo")
  tab.click("Kitchen")
  choose(tab, "Clover")
  bake(tab, 50, 9)
  expect tab.has_text(css("#recipe"), "50 g of Clover") and first.size == 9
  expect verdict(tab) == first
}

test "twins bake the same loaf without Undo too, even after a reload" {
  set_time_limit(180s)
  tab = open_twins()
  bake(tab, 50, 5)
  first = verdict(tab)
  tab.reload()
  choose(tab, "Clover")
  bake(tab, 50, 5)
  expect tab.is_visible("No. 2, Country loaf") and verdict(tab) == first
}

fn leading_bacterium(tab: BrowserTab) -> Text? {
  (names, shares) = (tab.texts(css(".strain strong")), tab.texts(css(".share")))
  [3, 4, 5].max_by(at => shares[at].cut('%').0.to_int() else 0).map(at => names[at])
}

test "a twin that's moved to the hearth goes its own way" {
  set_time_limit(180s)
  tab = open_twins()
  choose(tab, "Clover")
  tab.click("Hearth 30°C")
  sit_through(tab, ["A week"])
  expect date(tab) == "Day 15, noon" and leading_bacterium(tab) == "Yogurt rods"
  choose(tab, "Agnes")
  expect upkeep(tab).starts_with("Window") and leading_bacterium(tab) == "Vinegar rods"
}

test "one Undo takes back the whole split" {
  set_time_limit(180s)
  tab = open_twins()
  tab.click("Undo")
  expect vitals(tab)[..2] == ["200 g", "+130%"]
  choose(tab, "Clover")
  expect tab.is_visible("Clover Empty")
  expect upkeep(tab) == "Hearth 30°C | white | 50 | 100 | 100 | by_hand"
  expect newest_lines(tab, 1) == ["Agnes: Discarded, 25 + 25"]
}

test "a blend is split flour by flour, with the habit that it was just given" {
  set_time_limit(180s)
  tab = open_kitchen()
  empty_clover(tab)
  discard(tab, "Boris", 150)
  choose(tab, "Agnes")
  tab.click("Blend")
  tab.type("Amount", "100")
  tab.click("Pour 100 g")
  choose(tab, "Boris")
  tab.type("Keep", "20")
  offer_split(tab)
  tab.click("Split in two")
  for name in ["Boris", "Clover"] {
    choose(tab, name)
    expect vitals(tab) == ["100 g", "+0%", "6.4 g/kg", "13 h ago"]
    expect upkeep(tab) == "Cellar 14°C | rye | 20 | 100 | 100 | daily"
  }

  tab.click("Ledger")
  expect tab.texts(css("#balances tbody td")).chunks(7).list().map(row => row[3..5].join(" "))
    == ["0 0", "25 25", "25 25", "50 50"]
}

test "only an empty jar is offered a split, and an ordinary pour into it makes no twin" {
  set_time_limit(180s)
  tab = open_kitchen()
  empty_clover(tab)
  offer_split(tab)
  expect tab.is_visible("Split in two")
  tab.click("Boris room for 100 g")
  expect not tab.is_visible("Split in two") and tab.count(css("#split")) == 0
  tab.click("Clover room for 350 g")
  tab.type("Amount", "100")
  expect tab.texts(css(".outcome"))
    == ["Agnes keeps 150 g, and Clover will hold 100 g, in its own place and with its own habit."]
  tab.click("Pour 100 g")
  expect vitals(tab)[..2] == ["150 g", "+130%"]
  choose(tab, "Clover")
  expect upkeep(tab) == "Hearth 30°C | white | 50 | 100 | 100 | by_hand"
}

test "the dialog says which grams won't halve, and one Undo brings those back too" {
  set_time_limit(180s)
  tab = open_kitchen()
  empty_clover(tab)
  before = tab.stored(:local, "kitchen") else panic("a discard is saved")
  offer_split(tab)
  expect tab.texts(css("#split")) == [
    "Or split it in two: each jar gets 124 g, and Agnes’s place and habit. The odd 2 g won’t halve, and will be discarded.",
  ]
  tab.click("Split in two")
  expect twins_read(tab) == List.filled(2, "124 g +0% 3.1 g/kg")
  expect newest_lines(tab, 2) == ["Agnes: Poured into Clover, 62 + 62", "Agnes: Discarded, 1 + 1"]
  tab.click("Undo")
  expect tab.stored(:local, "kitchen") == before
}

test "a jar with nothing to halve can be poured, but not split" {
  set_time_limit(180s)
  tab = open_kitchen()
  empty_clover(tab)
  discard(tab, "Agnes", 248)
  offer_split(tab)
  expect tab.texts(css("#split")) == ["There’s too little to split in two."]
  expect tab.is_disabled("Split in two") and tab.is_enabled("Pour 2 g")
}

test "the dialog fits a phone when it offers a split" {
  set_time_limit(180s)
  tab = open_kitchen()
  empty_clover(tab)
  offer_split(tab)
  tab.type("Amount", "250")
  for (width, height) in [(320, 568), (375, 667)] {
    tab.resize(width, height)
    expect not tab.overflows_horizontally(css("dialog[open]"))
    for button in ["Cancel", "Split in two", "Pour 250 g"] {
      box = tab.bounding_box(button)
      expect box.x >= 0.0 and box.x + box.width <= F64(width) and box.y + box.height <= F64(height)
    }
  }
}

// What a jar's Blend dialog says of twins, with each of the other jars chosen in turn.
fn warnings(tab: BrowserTab, jar: Str) -> List<Text> {
  choose(tab, jar)
  tab.click("Blend")
  said = [1, 2].flat_map(place => {
    tab.click(css("dialog .choices button:nth-child({place})"))
    tab.texts(css("dialog p", showing: "twins"))
  })

  tab.click("Cancel")
  said
}

const of_twins =
  "are twins. Two pours may not match to the gram, so it's best to blend before you split."

test "a pour into twins is warned of, for as long as they're alike" {
  set_time_limit(180s)
  tab = open_kitchen()
  expect warnings(tab, "Boris") == []
  empty_clover(tab)
  offer_split(tab)
  tab.click("Split in two")
  expect warnings(tab, "Boris") == List.filled(2, "Agnes and Clover {of_twins}")
  sit_through(tab, ["A day"])
  expect date(tab) == "Day 9, noon" and warnings(tab, "Agnes") == []
  expect warnings(tab, "Boris") == List.filled(2, "Agnes and Clover {of_twins}")
  choose(tab, "Clover")
  tab.click("Hearth 30°C")
  expect warnings(tab, "Boris") == []
}

test "twins are named in the shelf's order, may still be poured into, and aren't empty" {
  set_time_limit(180s)
  tab = open_kitchen()
  discard(tab, "Boris", 250)
  choose(tab, "Clover")
  tab.click("Blend")
  tab.click("Boris room for 350 g")
  tab.click("Split in two")
  expect warnings(tab, "Agnes") == List.filled(2, "Boris and Clover {of_twins}")
  tab.click("Blend")
  tab.click("Pour 50 g")
  expect weights(tab) == ["Boris 174 g", "Clover 124 g", "Agnes 200 g"]
  tab.click("Undo")
  for twin in ["Boris", "Clover"] { discard(tab, twin, 124) }
  expect warnings(tab, "Agnes") == []
}

test "a loaf from only one twin ends the warning, though they read alike once they're evened up" {
  set_time_limit(180s)
  tab = open_kitchen()
  empty_clover(tab)
  offer_split(tab)
  tab.click("Split in two")
  bake(tab, 50, 6)
  tab.click("Kitchen")
  discard(tab, "Clover", 50)
  expect twins_read(tab) == List.filled(2, "74 g +0% 3.1 g/kg")
  expect warnings(tab, "Boris") == []
}
