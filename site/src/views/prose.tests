import test_tabs { BrowserTab, css }
import ../helpers { bake, open_kitchen }

fn amounts(text: Str) -> List<Text> { pieces(text).filter(it => it.is_amount).map(it => it.text) }

test "an amount is a number and the unit that follows it" {
  expect amounts("50 g of rye, 4.0 to 6.5 g/kg, 95 mm. Try 9 h.")
    == ["50 g", "6.5 g/kg,", "95 mm.", "9 h."]
  expect amounts("73% hydration, 2 good loaves, a g and 5").is_empty()
}

test "the pieces read just as the text did" (picks: List<u8>) {
  words = ["", "5", "1.5", "g", "h.", "of"]
  text = picks.map(pick => words[Int(pick) % words.size]).join(" ")
  expect pieces(text).map(it => it.text).join("") == text
}

// Whether each amount in an element is marked as one, and is on one line at any phone's width.
fn is_unbroken(tab: BrowserTab, selector: Str) -> Bool {
  marked = css("{selector} .amount")
  if tab.texts(marked) != tab.texts(css(selector)).flat_map(it => amounts(it)) { return false }
  for width in 320..=430 by 10 {
    tab.resize(width, 740)
    if tab.bounding_boxes(marked).any(box => box.height > 26.0) { return false }
  }

  true
}

test "no sentence on the page breaks between a number and its unit" with test_tabs {
  set_time_limit(180s)
  tab = open_kitchen()
  expect is_unbroken(tab, "#plan")
  for chore in ["Discard", "Blend", "Bake"] {
    tab.click(chore)
    expect is_unbroken(tab, ".outcome")
    tab.click("Cancel")
  }

  bake(tab, 100, 6)
  expect is_unbroken(tab, "#advice") and is_unbroken(tab, "#recipe")
  tab.resize(320, 740)
  expect tab.bounding_boxes(css(".measurement :is(small, dd)")).all(box => box.height <= 26.0)
}
