// Helpers for any test of the page. Those that work a kitchen directly are in rules/fixtures.tests.
import test_tabs { BrowserTab, css, open_blank_tab, wait }

// Opens the page with its pictures held still, so that each frame shows the true levels.
pub fn open_kitchen() -> BrowserTab { opened(open_blank_tab()) }

pub fn open_phone(width: Int, height: Int) -> BrowserTab {
  tab = open_blank_tab()
  tab.add_touch_screen()
  tab.resize(width, height)
  opened(tab)
}

fn opened(tab: BrowserTab) -> BrowserTab {
  tab.set_reduced_motion(true)
  tab.visit("/")
  tab.set_frame_rate(1)
  wait(1s)
  tab
}

// The color of a canvas at a point in its picture's own units, of which it's `width` wide.
pub fn color_in(tab: BrowserTab, canvas: Str, width: F64, x: F64, y: F64) -> (Int, Int, Int) {
  scale = tab.bounding_box(canvas).width / width
  color = tab.color_at(canvas, x * scale, y * scale)
  (color.r, color.g, color.b)
}

// The color on the bench at a point of the slice, in millimeters from the middle of the loaf's
// base. The picture is 900 units wide, has that middle at (440, 404), and takes 2.9 units to a
// millimeter. These are kept apart from paint/bench.stet's own numbers, so that a test notices if
// it moves.
pub fn color_on_bench(tab: BrowserTab, x: F64, y: F64) -> (Int, Int, Int) {
  color_in(tab, css("#bench"), 900.0, 440.0 + 2.9 * x, 404.0 - 2.9 * y)
}

// Clicks each of the clock's buttons in turn, and lets its time-lapse play to the end.
pub fn sit_through(tab: BrowserTab, buttons: [Text]) {
  for button in buttons {
    tab.click(button)
    wait(match button {
      "A week" => 7s
      "A day" => 5s
      else => 1500ms
    })
  }
}

pub fn date(tab: BrowserTab) -> Text { tab.texts(css("#date")).join("") }

pub fn vitals(tab: BrowserTab) -> List<Text> { tab.texts(css(".vitals dd")) }

pub fn choose(tab: BrowserTab, jar: Str) { tab.click(css(".dresser strong", text: jar)) }

// It leaves Agnes chosen.
pub fn weights(tab: BrowserTab) -> List<Text> {
  ["Boris", "Clover", "Agnes"].map(name => {
    choose(tab, name)
    "{name} {vitals(tab)[0]}"
  })
}

// The chosen jar's place and its whole habit.
pub fn upkeep(tab: BrowserTab) -> Text {
  fields = ["Keep", "Flour", "Water", "Repeat"].map(field => tab.value(field))
  (tab.texts(css(".care [aria-pressed=true]")) + fields).join(" | ")
}

// It leaves that jar chosen.
pub fn discard(tab: BrowserTab, jar: Str, grams: Int) {
  choose(tab, jar)
  tab.click("Discard")
  tab.type("Amount", "{grams}")
  tab.click("Discard {grams} g")
}

// Empties Clover, so that a jar can be split into her, and chooses Agnes.
pub fn empty_clover(tab: BrowserTab) {
  discard(tab, "Clover", 250)
  choose(tab, "Agnes")
}

// Opens the chosen jar's Blend dialog at an empty Clover, where "Split in two" shows.
pub fn offer_split(tab: BrowserTab, is_by_finger: Bool = false) {
  for button in ["Blend", "Clover room for 350 g"] {
    if is_by_finger { tab.tap(button) } else { tab.click(button) }
  }
}

// The order, the starter and the proof that the bake dialog opens with, after this button.
pub fn offered(tab: BrowserTab, button: Str) -> List<Text> {
  tab.click(button)
  fields = ["Order", "Starter", "Warm proof"].map(field => tab.value(field))
  tab.click("Cancel")
  fields
}

// Moves some of the open bake dialog's sliders.
pub fn set_amounts(tab: BrowserTab, amounts: [(Str, Int)]) {
  for (label, amount) in amounts { tab.type(slider(label), "{amount}") }
}

// The kitchen has a "Water" of its own, behind the dialog.
pub fn slider(label: Str) -> Text { css("dialog [aria-label='{label}']") }

// Bakes the chosen jar from the kitchen, and ends in the bakery.
pub fn bake(tab: BrowserTab, starter: Int, hours: Int) {
  tab.click("Bake")
  tab.type("Starter", "{starter}")
  tab.type("Warm proof", "{hours}")
  tab.click("Bake and slice")
}
