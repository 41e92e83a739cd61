import test_tabs { BrowserTab, css, wait }
import ../helpers { choose, date, open_kitchen, vitals }

with test_tabs

fn weights(tab: BrowserTab) -> List<Text> {
  ["Boris", "Clover", "Agnes"].map(name => {
    choose(tab, name)
    "{name} {vitals(tab)[0]}"
  })
}

test "discarding takes the grams asked for, and canceling takes none" {
  tab = open_kitchen()
  tab.click("Discard")
  tab.type("Amount", "200")
  tab.press("escape")
  tab.click("Discard")
  expect tab.value("Amount") == "125"
  tab.type("Amount", "77")
  expect tab.texts(css(".outcome")) == ["Agnes keeps 173 g, with the same mix of microbes."]
  tab.click("Discard 77 g")
  expect weights(tab) == ["Boris 250 g", "Clover 250 g", "Agnes 173 g"]
}

test "a blend stops at what the other jar has room for" {
  tab = open_kitchen()
  tab.click("Blend")
  tab.type("Amount", "100")
  tab.click("Pour 100 g")
  expect weights(tab) == ["Boris 350 g", "Clover 250 g", "Agnes 150 g"]
  tab.click("Blend")
  expect tab.is_disabled("Pour 0 g")
  expect tab.texts(css(".outcome")) == ["Boris is full. Discard some of that jar first."]
  tab.click("Clover room for 100 g")
  expect tab.value("Amount") == "50"
  tab.click("Pour 50 g")
  expect weights(tab) == ["Boris 350 g", "Clover 300 g", "Agnes 100 g"]
}

test "an emptied jar has nothing to give, and can be started again" {
  tab = open_kitchen()
  tab.click("Discard")
  tab.type("Amount", "250")
  tab.click("Discard 250 g")
  expect tab.is_visible("Agnes Empty") and tab.is_disabled("Discard") and tab.is_disabled("Blend")
  tab.click("Feed Agnes")
  expect vitals(tab) == ["200 g", "+0%", "0.0 g/kg", "Just now"]
}

test "opening a dialog stops the clock, so that the jar doesn't change behind it" {
  tab = open_kitchen()
  tab.click("A week")
  tab.click("Blend")
  stopped_at = date(tab)
  wait(2s)
  expect date(tab) == stopped_at
}
