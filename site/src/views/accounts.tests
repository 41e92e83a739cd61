import json
import random { Rng }
import test_tabs { BrowserTab, css, wait }
import ../rules/names { JarName }
import ../rules/opening { inherited_kitchen }
import ../rules/recipe { Recipe }
import ../helpers { bake, choose, discard, open_kitchen, set_amounts }

with test_tabs

fn row(tab: BrowserTab, id: Str, number: Int) -> Text {
  tab.texts(css("#{id} tbody tr:nth-child({number}) td")).join(" | ")
}

test "the ledger follows a blend, a discard and a loaf to the gram" {
  tab = open_kitchen()
  tab.click("Blend")
  tab.click("Pour 50 g")
  discard(tab, "Agnes", 31)
  bake(tab, 100, 6)
  tab.click("Ledger")

  // The neighbor gave 6 white, 6 wheat and 9 rye feedings, and left 125 g of flour in each jar.
  expect row(tab, "balances", 1) == "White flour | 1100 | 0 | 0 | 125 | 475 | 500"
  expect row(tab, "balances", 2) == "Whole wheat flour | 600 | 35 | 25 | 0 | 490 | 50"
  expect row(tab, "balances", 3) == "Rye flour | 900 | 0 | 125 | 0 | 775 | 0"
  expect row(tab, "balances", 4) == "Water | 2450 | 34 | 150 | 125 | 1741 | 400"

  expect row(tab, "movements", 1) == "Fresh dough for loaf 1 | 43 | Day 8, noon | Agnes | 500 | 350"
  expect row(tab, "movements", 2) == "Starter for loaf 1 | 42 | Day 8, noon | Agnes | 50 | 50"
  expect row(tab, "movements", 3) == "Discarded | 41 | Day 8, noon | Agnes | 15 | 16"
  expect row(tab, "movements", 4) == "Poured into Boris | 40 | Day 8, noon | Agnes | 25 | 25"
}

test "each flour and the water that were chosen for a loaf are in the ledger to the gram" {
  set_time_limit(180s)
  tab = open_kitchen()
  tab.click("Bake")
  set_amounts(tab, [
    ("Starter", 200), ("Whole wheat", 100), ("Rye", 50), ("Water", 425), ("Warm proof", 8),
  ])
  expect tab.has_text(css(".outcome"), "Agnes keeps 50 g.")
  tab.click("Bake and slice")
  tab.click("Ledger")

  // The neighbor had used 600, 600, 900 and 2,100 g.
  expect row(tab, "balances", 1) == "White flour | 950 | 0 | 0 | 125 | 475 | 350"
  expect row(tab, "balances", 2) == "Whole wheat flour | 700 | 25 | 0 | 0 | 475 | 200"
  expect row(tab, "balances", 3) == "Rye flour | 950 | 0 | 125 | 0 | 775 | 50"
  expect row(tab, "balances", 4) == "Water | 2525 | 25 | 125 | 125 | 1725 | 525"
}

test "after more than 100 lines, the newest is still on top, and the totals count them all" {
  set_time_limit(180s)
  tab = open_kitchen()
  for jar in ["Agnes", "Boris", "Clover"] {
    choose(tab, jar)
    tab.type("Repeat", "Every 12 hours")
  }

  tab.click("A week")
  wait(7s)
  discard(tab, "Clover", 30)
  tab.reload()
  tab.click("Ledger")

  // The neighbor wrote 39 lines, and each jar has since had 14 feedings of two lines each.
  expect row(tab, "movements", 1) == "Discarded | 124 | Day 15, noon | Clover | 15 | 15"
  expect row(tab, "balances", 4) == "Water | 6300 | 125 | 125 | 110 | 5940 | 0"
}

// It ends with the filter's boxes showing, and room for every line.
fn open_ledger(kitchen: Kitchen) -> BrowserTab {
  tab = open_kitchen()
  tab.store(:local, "kitchen", json.encode(kitchen))
  tab.click("Ledger")
  tab.type("Rows per page", "100")
  tab.click("Filter by Jar")
  tab
}

fn toggle(tab: BrowserTab, jar: Str) { tab.click(css("#movements label", showing: jar)) }

fn numbers(tab: BrowserTab) -> List<Text> { tab.texts(css("#movements tbody td:nth-child(2)")) }

test "a split is among the lines of both its jars, once, and says where it came from" {
  set_time_limit(180s)
  var kitchen = inherited_kitchen()
  kitchen.apply(:discard(:clover, 250))
  kitchen.apply(:split(:agnes, :clover))
  tab = open_ledger(kitchen)
  toggle(tab, "Clover")
  expect numbers(tab).size == 13 and numbers(tab)[..2] == ["42", "40"]
  expect row(tab, "movements", 1) == "Poured into Clover | 42 | Day 8, noon | Agnes | 62 | 62"
  for (jar, times) in [("Agnes", 1), ("Clover", 1), ("Boris", 1), ("Agnes", 0)] {
    toggle(tab, jar)
    expect numbers(tab).count(it => it == "42") == times
  }
}

// It has too few steps for the ledger to drop a line.
fn kitchen_with_whole_ledger(edit rng: Rng) -> Kitchen {
  var kitchen = inherited_kitchen()
  for _ in 0..20 {
    at = rng.below(3)
    (jar, other) = (JarName.all[at], JarName.all[(at + 1 + rng.below(2)) % 3])
    weight = kitchen.jar(jar).batch.weight()
    match rng.below(5) {
      0 => kitchen.apply(:feed(jar))
      1 => kitchen.apply(:discard(jar, rng.below(weight + 1)))
      2 if weight >= 20 => kitchen.apply(:bake(jar, Recipe(:country, 20, 9)))
      3 if kitchen.jar(jar).can_split() => {
        kitchen.apply(:discard(other, kitchen.jar(other).batch.weight()))
        kitchen.apply(:split(jar, other))
      }
      else => kitchen.apply(:pour(jar, other, min(weight, kitchen.jar(other).room()) / 2))
    }
  }

  kitchen
}

// Whether a reader takes a line to have added to a jar, taken from it or passed it by.
fn sign(line: [Text], jar: Str) -> Int {
  if line[0] == "Poured into {jar}" { return 1 }
  if line[3] != jar { panic("line {line[1]} has nothing to do with {jar}") }
  if line[0] == "Fed" { 1 } else if line[0].starts_with("Fresh dough") { 0 } else { -1 }
}

test "whatever was done, the lines that are shown for a jar add up to what it holds" {
  set_time_limit(180s)
  var rng = random.new(each(0..4))
  kitchen = kitchen_with_whole_ledger(edit rng)
  tab = open_ledger(kitchen)
  for jar in JarName.all {
    toggle(tab, jar.label)
    lines = tab.texts(css("#movements tbody td")).chunks(6).list()
    totals = [4, 5].map(
      column => lines.sum(
        line => sign(line, jar.label) * (line[column].to_int() else panic("it's a number"))
      )
    )
    paste = kitchen.jar(jar).batch.paste
    expect totals == [paste.flour(), paste.water]
    toggle(tab, jar.label)
  }
}

test "a pour sorts among the lines of the jar that it left" {
  set_time_limit(180s)
  var kitchen = inherited_kitchen()
  kitchen.apply(:pour(:agnes, :clover, 10))
  kitchen.apply(:discard(:agnes, 10))
  tab = open_ledger(kitchen)
  tab.press("escape")
  tab.click(css("#movements th button", text: "Jar"))
  expect numbers(tab)[14..18] == ["39", "40", "41", "3"]
}
