import test_tabs { css }
import ../helpers { discard, open_kitchen, vitals, weights }

with test_tabs

test "discarding takes the grams asked for, and canceling takes none" {
  tab = open_kitchen()
  tab.click("Discard")
  tab.type("Amount", "200")
  tab.press("escape")
  tab.click("Discard")
  expect tab.value("Amount") == "125"
  tab.type("Amount", "77")
  expect tab.texts(css(".outcome")) == ["Agnes keeps 173 g, with the same mix of microbes."]
  tab.click("Discard 77 g")
  expect weights(tab) == ["Boris 250 g", "Clover 250 g", "Agnes 173 g"]
}

test "an emptied jar has nothing to give, and can be started again" {
  tab = open_kitchen()
  discard(tab, "Agnes", 250)
  expect tab.is_visible("Agnes Empty") and tab.is_disabled("Discard") and tab.is_disabled("Blend")
  tab.click("Feed Agnes")
  expect vitals(tab) == ["200 g", "+0%", "0.0 g/kg", "Just now"]
}
