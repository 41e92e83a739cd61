// Undo, other tabs, and the recipe that a tab remembers.
import json
import random { Rng }
import test_tabs { BrowserTab, TestColor, css, wait }
import ./helpers { date, offered, open_kitchen, vitals }
import ./rules/fixtures { draw, one_of, pass }
import ./rules/jar { Habit, Jar, Place }
import ./rules/ledger { Ledger }
import ./rules/order { Order }

with test_tabs

test "Undo takes back a wait, a feeding and a run of slider moves, one at a time" {
  set_time_limit(180s)
  tab = open_kitchen()
  tab.type("Keep", "20")
  tab.type("Keep", "10")
  tab.click("Feed Agnes")
  tab.click("A week")
  wait(1s)
  tab.click("Undo")
  wait(1s)
  expect date(tab) == "Day 8, noon" and vitals(tab)[0] == "210 g"
  tab.click("Undo")
  expect vitals(tab)[0] == "250 g" and tab.value("Keep") == "10"
  tab.click("Undo")
  expect tab.value("Keep") == "50" and tab.is_disabled("Undo")
}

test "undoing a slider doesn't take back a week that had already passed" {
  set_time_limit(180s)
  tab = open_kitchen()
  tab.click("A week")
  tab.type("Keep", "20")
  wait(8s)
  expect date(tab) == "Day 15, noon"
  tab.type("Keep", "10")
  tab.click("Undo")
  expect date(tab) == "Day 15, noon" and tab.value("Keep") == "20"
}

test "a slider that's dragged during a wait is still undone as one step" {
  set_time_limit(180s)
  tab = open_kitchen()
  tab.click("A day")
  for grams in ["40", "30", "20"] {
    tab.type("Keep", grams)
    wait(500ms)
  }

  tab.click("Undo")
  expect date(tab) == "Day 8, 1 pm" and tab.value("Keep") == "50"
}

test "Undo gives back the very kitchen that a loaf was baked from" {
  set_time_limit(180s)
  tab = open_kitchen()
  tab.click("6 hours")
  wait(2s)
  before = tab.stored(:local, "kitchen") else panic("a wait is saved")
  helpers.bake(tab, 100, 6)
  expect tab.stored(:local, "kitchen") != before
  tab.click("Undo")
  expect tab.stored(:local, "kitchen") == before
}

test "Undo goes back 50 steps, and no further" {
  set_time_limit(180s)
  tab = open_kitchen()
  for _ in 0..51 { tab.click("An hour") }
  tab.click("Ledger")
  for _ in 0..50 { tab.click("Undo") }
  tab.click("Kitchen")
  expect date(tab) == "Day 8, 1 pm" and tab.is_disabled("Undo")
}

test "undoing a loaf clears it from the bench" {
  tab = open_kitchen()
  helpers.bake(tab, 100, 6)
  tab.click("Undo")
  expect tab.is_visible("The baker’s bench is bare")
}

test "one Undo takes back starting over" {
  set_time_limit(180s)
  tab = open_kitchen()
  helpers.bake(tab, 100, 9)
  expect tab.texts(css("#score")) == ["100"]
  for button in ["Start over", "Clear the kitchen", "Bakery"] { tab.click(button) }
  expect tab.is_visible("The baker’s bench is bare") and not tab.is_visible("Rosette")
  tab.click("Undo")
  expect tab.texts(css("#score")) == ["100"] and tab.is_visible("Rosette")
  tab.click("Kitchen")
  expect vitals(tab)[0] == "150 g"
}

test "leaving the kitchen ends a wait, and one Undo takes back what had passed" {
  set_time_limit(180s)
  tab = open_kitchen()
  tab.click("A week")
  wait(1s)
  tab.click("Ledger")
  wait(7s)
  tab.click("Kitchen")
  stopped_at = date(tab)
  expect stopped_at.starts_with("Day 9,")
  wait(7s)
  expect date(tab) == stopped_at
  tab.click("Undo")
  expect date(tab) == "Day 8, noon" and tab.is_disabled("Undo")
}

test "Undo can't erase another tab's work" {
  set_time_limit(180s)
  (first, second) = (open_kitchen(), open_kitchen())
  first.click("Feed Agnes")
  second.click("An hour")
  wait(1s)
  expect first.is_disabled("Undo") and not second.is_disabled("Undo")
}

type Chore = slide | change_flour | feed | move

fn perform(tab: BrowserTab, chore: Chore) {
  habit = stored_kitchen(tab).jar(:agnes).habit
  match chore {
    :slide => tab.type("Keep", "{(habit.keep + 5) % 100}")
    :change_flour => tab.click(if habit.flour == :rye { "white" } else { "rye" })
    :feed => tab.click("Feed Agnes")
    :move => tab.click("Hearth 30°C")
  }
}

fn stored_kitchen(tab: BrowserTab) -> Kitchen {
  tab.stored(:local, "kitchen").map(text => json.decode<Kitchen>(text)) else inherited_kitchen()
}

// Several changes of habit may be undone together, so this leaves habits out.
fn all_but_habits(kitchen: Kitchen) -> (Int, List<Jar>, Ledger) {
  jars = JarName.all.map(name => Jar { ..kitchen.jar(name), habit: Habit {} })
  (kitchen.hour, jars, kitchen.ledger)
}

test "undoing a chore takes back no time and no other chore, whatever was done during a wait" {
  set_time_limit(180s)
  (meanwhile, is_stopped) = (each(Chore.all), each(false, true))
  tab = open_kitchen()
  for last in Chore.all {
    tab.click("6 hours")
    perform(tab, meanwhile)
    wait(500ms)
    if is_stopped { tab.click("Stop") } else { wait(1s) }
    before = stored_kitchen(tab)
    perform(tab, last)
    tab.click("Undo")
    expect all_but_habits(stored_kitchen(tab)) == all_but_habits(before)
  }
}

test "two tabs share one kitchen, even if both pass time at once" {
  set_time_limit(180s)
  (first, second) = (open_kitchen(), open_kitchen())
  first.click("A week")
  second.click("6 hours")
  wait(3s)

  // The first tab had passed one hour when the second took over.
  expect date(first) == "Day 8, 7 pm" and date(second) == "Day 8, 7 pm"
  expect vitals(first) == vitals(second)
}

// Each of these has one loaf, so only what's in it tells it from another's.
fn other_tabs_kitchen(edit rng: Rng) -> Kitchen {
  var kitchen = inherited_kitchen()
  kitchen.apply(:move(:agnes, one_of(edit rng, Place.all)))
  pass(edit kitchen, rng.below(48))
  recipe = Recipe(one_of(edit rng, Order.all), draw(edit rng, 20, 200), draw(edit rng, 2, 16))
  kitchen.apply(:bake(:agnes, recipe))
  kitchen
}

// The colors at a grid of points on each of a room's canvases.
fn pictures(tab: BrowserTab, shown: Room) -> List<TestColor> {
  canvases: List<Text> = match shown {
    :kitchen => ["#shelf", "#slide", "#chart"]
    :bakery => ["#bench", ".remarks canvas"]
    :ledger => []
  }

  if tab.count(css("canvas")) != canvases.size { panic("a canvas isn't listed") }
  var colors = List<TestColor>()
  for canvas in canvases {
    box = tab.bounding_box(css(canvas))
    for point in 0..25 {
      (across, down) = (F64(point % 5 + 1) / 6.0, F64(point / 5 + 1) / 6.0)
      colors.push(tab.color_at(css(canvas), across * box.width, down * box.height))
    }
  }

  colors
}

test "after another tab's change, a room has the words and the pictures that a reload gives it" {
  set_time_limit(180s)
  (shown, seed) = (each(Room.all), each(0..2))
  var rng = random.new(seed)
  tab = open_kitchen()
  tab.click(shown.label)
  for _ in 0..2 {
    tab.store(:local, "kitchen", json.encode(other_tabs_kitchen(edit rng)))
    wait(2s)
  }

  (words, colors) = (tab.screen(), pictures(tab, shown))
  tab.reload()
  tab.click(shown.label)
  wait(2s)
  expect words == tab.screen()
  expect colors == pictures(tab, shown)
}

type Event = baking | undoing | feeding | reloading | starting_over | other_tab

// Returns the recipe that the tab should remember afterward, and leaves it in the kitchen.
fn undergo(tab: BrowserTab, event: Event, remembered: Recipe?, edit rng: Rng) -> Recipe? {
  var recipe = remembered
  match event {
    :baking => {
      helpers.bake(tab, 20 + rng.below(11), 2 + rng.below(15))
      recipe = stored_kitchen(tab).loaves.last()?.recipe
    }
    :undoing => if tab.is_enabled("Undo") { tab.click("Undo") }
    :feeding => tab.click("Feed Agnes")
    :reloading => tab.reload()
    :starting_over => for button in ["Start over", "Clear the kitchen"] { tab.click(button) }
    :other_tab => tab.store(:local, "kitchen", json.encode(other_tabs_kitchen(edit rng)))
  }

  tab.click("Kitchen")
  if event is :reloading | :starting_over | :other_tab { none } else { recipe }
}

test "whatever follows an undone loaf, the dialog offers this tab's last recipe or the book's" {
  set_time_limit(180s)
  first = each(Event.all)
  var rng = random.new(Int(first)), remembered: Recipe? = none
  tab = open_kitchen()
  for second in Event.all {
    for event in [Event.feeding, :baking, :undoing, first, second] {
      remembered = undergo(tab, event, remembered, edit rng)
    }

    kitchen = stored_kitchen(tab)
    in_book = kitchen.loaves.last()?.recipe else Recipe(:country, 100, 6)
    recipe = remembered else in_book
    grams = min(recipe.starter, kitchen.jar(:agnes).batch.weight())
    expect offered(tab, "Bake") == [recipe.order.name, "{grams}", "{recipe.warm_hours}"]
  }
}
