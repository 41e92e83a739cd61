import json
import test_tabs { BrowserTab, css, wait }
import ../rules/opening { inherited_kitchen }
import ../helpers { bake, choose, date, discard, open_kitchen, sit_through, vitals }

with test_tabs

test "the vitals follow the chosen jar" {
  tab = open_kitchen()
  expect vitals(tab) == ["250 g", "+130%", "3.1 g/kg", "6 h ago"]
  tab.click("Clover Starving")
  expect vitals(tab) == ["250 g", "+0%", "16.9 g/kg", "51 h ago"]
}

test "a feeding does what its plan says" {
  tab = open_kitchen()
  tab.click("rye")
  tab.type("Keep", "25")
  tab.type("Flour", "60")
  tab.type("Water", "40")
  expect tab.texts(css("#plan"))
    == ["Discards 225 g, then adds 60 g of rye flour and 40 g of water."]
  tab.click("Feed Agnes")

  // The 25 g that were kept are a fifth of the paste, so it has a fifth of the acid.
  expect vitals(tab) == ["125 g", "+0%", "0.6 g/kg", "Just now"]
}

fn smell_of(tab: BrowserTab, jar: Str) -> Text {
  choose(tab, jar)
  tab.texts(css(".care header p")).join("")
}

test "a jar's smell follows its microbes and its feedings" {
  set_time_limit(180s)
  tab = open_kitchen()
  expect smell_of(tab, "Boris") == "Smells of cider vinegar"
  expect smell_of(tab, "Clover") == "Smells of yogurt"
  expect smell_of(tab, "Agnes") == "Smells of sweet beer"
  tab.click("Feed Agnes")
  expect smell_of(tab, "Agnes") == "Smells of wet flour"
  tab.click("Undo")
  sit_through(tab, ["6 hours", "6 hours"])
  expect smell_of(tab, "Agnes") == "Smells of green apples"
}

test "the plan says when a feeding would keep nothing, discard nothing or start a culture" {
  set_time_limit(180s)
  meal = "100 g of whole wheat flour and 100 g of water."
  tab = open_kitchen()
  tab.type("Keep", "0")
  expect tab.texts(css("#plan")) == ["Discards all 250 g, and starts afresh from {meal}"]
  tab.type("Keep", "50")
  discard(tab, "Agnes", 200)
  expect tab.texts(css("#plan")) == ["Discards nothing, and adds {meal}"]
  tab.click("Discard")
  tab.type("Amount", "50")
  expect tab.texts(css(".outcome")) == ["The jar will be empty, and its culture gone."]
  tab.click("Discard 50 g")
  expect smell_of(tab, "Agnes") == "Smells of clean glass" and vitals(tab)[3] == "–"
  expect tab.texts(css("#plan")) == ["Starts a new culture from {meal}"]
}

test "a forgotten jar's hunger is counted in hours and then in days, until nothing's alive in it" {
  set_time_limit(180s)
  tab = open_kitchen()
  choose(tab, "Clover")
  sit_through(tab, ["6 hours", "6 hours", "6 hours", "An hour", "An hour"])
  expect vitals(tab)[3] == "71 h ago"
  sit_through(tab, ["An hour"])
  expect vitals(tab)[3] == "3 days ago"
  sit_through(tab, List.filled(3, "An hour") + List.filled(6, "A day") + ["A week"])
  expect date(tab) == "Day 22, noon" and tab.is_visible("Clover Lifeless")
  expect smell_of(tab, "Clover") == "Smells of nail polish"
  bake(tab, 100, 6)
  expect tab.texts(css("#headline")) == ["“Too dense.”"] and tab.texts(css("#score")) == ["0"]
  expect tab.texts(css("#leaders")) == ["Nothing was alive in it"]
}

test "each jar has its own habit" {
  tab = open_kitchen()
  tab.type("Keep", "10")
  tab.click("Boris At its peak")
  expect tab.value("Keep") == "50"
  tab.click("Agnes Rising")
  expect tab.value("Keep") == "10"
}

test "a routine feeds a jar while time passes" {
  tab = open_kitchen()
  tab.click("Clover Starving")
  tab.type("Repeat", "Every 12 hours")
  expect tab.is_visible("Due now")
  tab.click("An hour")
  wait(1s)
  expect vitals(tab)[3] == "1 h ago" and tab.is_visible("Next in 11 h")
}

test "a jar in the icebox hardly rises" {
  tab = open_kitchen()
  tab.click("Feed Agnes")
  tab.click("Icebox 4°C")
  tab.click("6 hours")
  wait(2s)
  expect vitals(tab)[1] == "+1%" and tab.is_visible("Agnes Dozing")
}

test "chilling a jar that's fed daily brings a warning, until it's fed less often" {
  tab = open_kitchen()
  tab.click("Icebox 4°C")
  expect tab.is_visible(css(".caution"))
  tab.type("Repeat", "Every week")
  expect not tab.is_visible(css(".caution"))
}

fn is_warned(tab: BrowserTab) -> Bool { tab.is_visible(css(".caution")) }

test "a chilled jar is warned of feedings every day or every 3 days, until it's moved" {
  set_time_limit(180s)
  tab = open_kitchen()
  tab.click("Icebox 4°C")
  for (routine, is_harmful) in [
    ("Every 3 days", true), ("Every week", false), ("Only by hand", false), ("Every day", true),
  ] {
    tab.type("Repeat", routine)
    expect is_warned(tab) == is_harmful
  }

  expect tab.texts(css(".caution")) == [
    "At this rate it will be barely alive in four weeks. Keep more, feed it less, or move it somewhere warmer.",
  ]
  tab.click("Cellar 14°C")
  expect not is_warned(tab)
}

test "the warning follows the sliders, whether the feedings are weekly or daily" {
  set_time_limit(180s)
  tab = open_kitchen()
  tab.click("Icebox 4°C")
  tab.type("Repeat", "Every week")
  tab.type("Keep", "5")
  expect is_warned(tab)
  tab.type("Repeat", "Every day")
  tab.type("Keep", "100")
  expect is_warned(tab)
  tab.type("Flour", "10")
  tab.type("Water", "10")
  expect not is_warned(tab)
}

test "the warning moves no button, on a screen of any width" {
  set_time_limit(180s)
  tab = open_kitchen()
  tab.resize(each(360, 800, 1000, 1600), 1200)
  tab.click("Icebox 4°C")
  buttons = css(".care button")
  warned = tab.bounding_boxes(buttons)
  expect is_warned(tab)
  tab.type("Repeat", "Every week")
  expect not is_warned(tab) and tab.bounding_boxes(buttons) == warned
}

test "a forecast changes nothing in the kitchen" {
  set_time_limit(180s)
  var kitchen = inherited_kitchen()
  kitchen.apply(:move(:agnes, :icebox))
  tab = open_kitchen()
  tab.click("Icebox 4°C")
  expect is_warned(tab) and tab.stored(:local, "kitchen") == json.encode(kitchen)
  kitchen.apply(:pass_hour)
  tab.click("An hour")
  wait(1s)
  expect is_warned(tab) and tab.stored(:local, "kitchen") == json.encode(kitchen)
}
