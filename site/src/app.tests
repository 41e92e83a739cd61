// The page as a whole: saving, reading back and starting over.
import json
import test_tabs { BrowserTab, css, wait }
import ./helpers { bake, date, open_kitchen, vitals }
import ./rules/dough { Dough }
import ./rules/gauge { measure }
import ./rules/opening { inherited_kitchen }

with test_tabs

test "the jars, the clock and the loaves outlast a reload" {
  set_time_limit(180s)
  tab = open_kitchen()
  tab.click("An hour")
  wait(1s)
  bake(tab, 100, 8)
  measured = tab.texts(css(".measured"))
  tab.reload()
  expect date(tab) == "Day 8, 1 pm" and vitals(tab)[0] == "150 g"
  tab.click("Bakery")
  expect measured.size == 7 and tab.texts(css(".measured")) == measured
}

// Reloads with a loaf that an earlier version saved, in place of the one that was just baked.
fn reload_with(tab: BrowserTab, loaf: Str) {
  saved = tab.stored(:local, "kitchen") else panic("a loaf is saved")
  (before, some(rest)) = saved.cut_text(`"loaves":`) else panic("the loaves are saved")
  (_, some(ledger)) = rest.cut_text(`"ledger":`) else panic("the ledger comes next")
  tab.store(:local, "kitchen", "{before}\"loaves\":[{loaf}],\"ledger\":{ledger}")
  tab.reload()
}

test "a kitchen that was saved before remedies were tried out still loads" {
  set_time_limit(180s)
  tab = open_kitchen()
  bake(tab, 100, 13)
  reload_with(tab, old_loaf)
  expect vitals(tab)[0] == "150 g"
  tab.click("Bakery")
  expect tab.texts(css("#score")) == ["80"] and tab.has_text(css("#advice"), "Bake it sooner.")
}

// A loaf of the first generation in rules/old_loaf.stet.
const old_loaf = `{"number":1,"jar":"agnes","hour":180,`
  + `"recipe":{"order":"country","starter":100,"hours":13},`
  + `"paste":{"white":500,"wheat":50,"rye":0,"water":400},"leaders":["humble","pioneer"],`
  + `"dough":{"seed":1,"rise":162,"strength":76,"sugar":48,"acid":59,"vinegar":20},`
  + `"limit":"long_proof","measures":{"height":104,"air":50,"hole":19,"seam":1,`
  + `"sourness":59,"vinegar":20,"browning":27}}`

test "a loaf that was saved before there was a choice has the usual recipe, and keeps its remedy" {
  set_time_limit(180s)
  tab = open_kitchen()
  bake(tab, 100, 8)
  reload_with(tab, old_rye)
  tab.click("Bakery")
  expect tab.texts(css("#recipe")) == [
    "100 g of Boris, 200 g of white, 300 g of rye, 350 g of water, 8 h warm, no cold proof and 73% hydration",
  ]
  expect tab.texts(css("#score")) == ["37"]
  expect tab.texts(css("#advice")) == [
    "Air in the crumb is 16%, and I asked for at least 35%. You rushed it. The yeast had more to give, so proof it for longer.",
  ]
}

test "an old loaf's dough is still sliced as it was measured" {
  saved = each(old_loaf, old_rye)
  (_, some(rest)) = saved.cut_text(`"dough":`) else panic("a loaf has a dough")
  dough = json.decode<Dough>("{rest.cut('}').0}}")
  expect saved.contains(json.encode(measure(dough)))
}

// A loaf of the second generation.
const old_rye = `{"stet_version":2,"number":1,"jar":"boris","hour":180,`
  + `"recipe":{"order":"dark","starter":100,"hours":8},`
  + `"paste":{"white":200,"wheat":0,"rye":350,"water":400},"leaders":["cellar","vinegar"],`
  + `"dough":{"seed":1,"rise":22,"strength":62,"sugar":320,"acid":49,"vinegar":24},`
  + `"measures":{"height":52,"air":16,"hole":13,"seam":9,"sourness":49,"vinegar":24,"browning":88},`
  + `"remedy":{"change":"longer","is_beyond_timing":false,"is_barely_alive":false}}`

test "a saved kitchen whose grams don't add up isn't loaded" {
  tab = open_kitchen()
  tab.click("An hour")
  wait(1s)
  honest = tab.stored(:local, "kitchen") else panic("an hour's wait is saved")
  tab.store(:local, "kitchen", honest.replace(`"drawn":{"white":600`, `"drawn":{"white":601`))
  tab.reload()
  expect tab.is_visible("Your saved kitchen can’t be read") and tab.count(css("#date")) == 0
}

test "a kitchen that a later version saved is reported, and kept until you start over" {
  set_time_limit(180s)
  tab = open_kitchen()
  bake(tab, 100, 9)
  saved = tab.stored(:local, "kitchen") else panic("a loaf is saved")
  later = saved.replace(`"order":"country"`, `"order":"baguette"`)
  tab.store(:local, "kitchen", later)
  tab.reload()
  expect tab.is_visible("Your saved kitchen can’t be read")
  expect tab.stored(:local, "kitchen") == later
  tab.click("Start over")
  tab.click("Clear the kitchen")
  tab.click("An hour")
  expect date(tab) == "Day 8, 1 pm" and tab.stored(:local, "kitchen.unread") == later
}

type Damage = cut_short | unknown_case | broken_rule

fn damaged(saved: Str, damage: Damage) -> Text {
  match damage {
    :cut_short => saved[..saved.size / 2]
    :unknown_case => saved.replace(`"place":"cellar"`, `"place":"attic"`)
    :broken_rule => saved.replace(`"drawn":{"white":600`, `"drawn":{"white":601`)
  }
}

test "short of agreeing to start over, no control saves over a kitchen that can't be read" {
  set_time_limit(180s)
  unreadable = damaged(json.encode(inherited_kitchen()), each(Damage.all))
  tab = open_kitchen()

  // Unless the page is reloaded, it arrives while there's a wait to finish and a step to undo.
  tab.click("A day")
  tab.store(:local, "kitchen", unreadable)
  if each(false, true) { tab.reload() }

  // This works each control in turn, and backs out of any dialog.
  for _ in 0..30 {
    for key in ["tab", "enter", "escape"] { tab.press(key) }
    wait(200ms)
    expect tab.stored(:local, "kitchen") == unreadable
  }
}

test "starting over asks first" {
  tab = open_kitchen()
  bake(tab, 100, 6)
  tab.click("Start over")
  tab.click("Cancel")
  expect tab.is_visible("No. 1, Country loaf")
  tab.click("Start over")
  tab.click("Clear the kitchen")
  expect vitals(tab)[0] == "250 g"
}

test "every room fits a phone" {
  set_time_limit(180s)
  tab = open_kitchen()
  tab.resize(360, 740)
  bake(tab, 100, 6)
  for room in ["Bakery", "Ledger", "Kitchen"] {
    tab.click(room)
    expect not tab.overflows_horizontally(css("html"))
  }
}

test "nothing breaks under random use" {
  set_time_limit(180s)
  tab = open_kitchen()
  tab.run_random_steps(80)
}
