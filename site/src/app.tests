import json
import test_tabs { BrowserTab, css, wait }
import ./helpers { bake, date, open_kitchen, vitals }
import ./rules/dough { Dough }
import ./rules/gauge { measure }

with test_tabs

test "the jars, the clock and the loaves outlast a reload" {
  set_time_limit(180s)
  tab = open_kitchen()
  tab.click("An hour")
  wait(1s)
  bake(tab, 100, 8)
  measured = tab.texts(css(".measured"))
  tab.reload()
  expect date(tab) == "Day 8, 1 pm" and vitals(tab)[0] == "150 g"
  tab.click("Bakery")
  expect measured.size == 7 and tab.texts(css(".measured")) == measured
}

// Reloads with a loaf that an earlier version saved, in place of the one that was just baked.
fn reload_with(tab: BrowserTab, loaf: Str) {
  saved = tab.stored(:local, "kitchen") else panic("a loaf is saved")
  (before, some(rest)) = saved.cut_text(`"loaves":`) else panic("the loaves are saved")
  (_, some(ledger)) = rest.cut_text(`"ledger":`) else panic("the ledger comes next")
  tab.store(:local, "kitchen", "{before}\"loaves\":[{loaf}],\"ledger\":{ledger}")
  tab.reload()
}

test "a kitchen that was saved before remedies were tried out still loads" {
  set_time_limit(180s)
  tab = open_kitchen()
  bake(tab, 100, 13)
  reload_with(tab, old_loaf)
  expect vitals(tab)[0] == "150 g"
  tab.click("Bakery")
  expect tab.texts(css("#score")) == ["80"] and tab.has_text(css("#advice"), "Bake it sooner.")
}

const old_loaf = `{"number":1,"jar":"agnes","hour":180,`
  + `"recipe":{"order":"country","starter":100,"hours":13},`
  + `"paste":{"white":500,"wheat":50,"rye":0,"water":400},"leaders":["humble","pioneer"],`
  + `"dough":{"seed":1,"rise":162,"strength":76,"sugar":48,"acid":59,"vinegar":20},`
  + `"limit":"long_proof","measures":{"height":104,"air":50,"hole":19,"seam":1,`
  + `"sourness":59,"vinegar":20,"browning":27}}`

test "a loaf that was saved before there was a choice has the usual recipe, and keeps its remedy" {
  set_time_limit(180s)
  tab = open_kitchen()
  bake(tab, 100, 8)
  reload_with(tab, old_rye)
  tab.click("Bakery")
  expect tab.texts(css("#recipe")) == [
    "100 g of Boris, 200 g of white, 300 g of rye, 350 g of water, 8 h warm, no cold proof and 73% hydration",
  ]
  expect tab.texts(css("#score")) == ["37"]
  expect tab.texts(css("#advice")) == [
    "Air in the crumb is 16%, and I asked for at least 35%. You rushed it. The yeast had more to give, so proof it for longer.",
  ]
}

test "an old loaf's dough is still sliced as it was measured" {
  saved = each(old_loaf, old_rye)
  (_, some(rest)) = saved.cut_text(`"dough":`) else panic("a loaf has a dough")
  dough = json.decode<Dough>("{rest.cut('}').0}}")
  expect saved.contains(json.encode(measure(dough)))
}

const old_rye = `{"stet_version":2,"number":1,"jar":"boris","hour":180,`
  + `"recipe":{"order":"dark","starter":100,"hours":8},`
  + `"paste":{"white":200,"wheat":0,"rye":350,"water":400},"leaders":["cellar","vinegar"],`
  + `"dough":{"seed":1,"rise":22,"strength":62,"sugar":320,"acid":49,"vinegar":24},`
  + `"measures":{"height":52,"air":16,"hole":13,"seam":9,"sourness":49,"vinegar":24,"browning":88},`
  + `"remedy":{"change":"longer","is_beyond_timing":false,"is_barely_alive":false}}`

test "two tabs share one kitchen, even if both pass time at once" {
  set_time_limit(180s)
  (first, second) = (open_kitchen(), open_kitchen())
  first.click("A week")
  second.click("6 hours")
  wait(3s)

  // The first tab had passed one hour when the second took over.
  expect date(first) == "Day 8, 7 pm" and date(second) == "Day 8, 7 pm"
  expect vitals(first) == vitals(second)
}

test "a saved kitchen whose grams don't add up isn't loaded" {
  tab = open_kitchen()
  tab.click("An hour")
  wait(1s)
  honest = tab.stored(:local, "kitchen") else panic("an hour's wait is saved")
  tab.store(:local, "kitchen", honest.replace(`"drawn":{"white":600`, `"drawn":{"white":601`))
  tab.reload()
  expect tab.is_visible("Your saved kitchen can’t be read") and tab.count(css("#date")) == 0
}

test "a kitchen that a later version saved is reported, and kept until you start over" {
  set_time_limit(180s)
  tab = open_kitchen()
  bake(tab, 100, 9)
  saved = tab.stored(:local, "kitchen") else panic("a loaf is saved")
  later = saved.replace(`"order":"country"`, `"order":"baguette"`)
  tab.store(:local, "kitchen", later)
  tab.reload()
  expect tab.is_visible("Your saved kitchen can’t be read")
  expect tab.stored(:local, "kitchen") == later
  tab.click("Start over")
  tab.click("Clear the kitchen")
  tab.click("An hour")
  expect date(tab) == "Day 8, 1 pm" and tab.stored(:local, "kitchen.unread") == later
}

test "starting over asks first" {
  tab = open_kitchen()
  bake(tab, 100, 6)
  tab.click("Start over")
  tab.click("Cancel")
  expect tab.is_visible("No. 1, Country loaf")
  tab.click("Start over")
  tab.click("Clear the kitchen")
  expect vitals(tab)[0] == "250 g"
}

test "Undo takes back a wait, a feeding and a run of slider moves, one at a time" {
  set_time_limit(180s)
  tab = open_kitchen()
  tab.type("Keep", "20")
  tab.type("Keep", "10")
  tab.click("Feed Agnes")
  tab.click("A week")
  wait(1s)
  tab.click("Undo")
  wait(1s)
  expect date(tab) == "Day 8, noon" and vitals(tab)[0] == "210 g"
  tab.click("Undo")
  expect vitals(tab)[0] == "250 g" and tab.value("Keep") == "10"
  tab.click("Undo")
  expect tab.value("Keep") == "50" and tab.is_disabled("Undo")
}

test "undoing a slider doesn't take back a week that had already passed" {
  set_time_limit(180s)
  tab = open_kitchen()
  tab.click("A week")
  tab.type("Keep", "20")
  wait(8s)
  expect date(tab) == "Day 15, noon"
  tab.type("Keep", "10")
  tab.click("Undo")
  expect date(tab) == "Day 15, noon" and tab.value("Keep") == "20"
}

test "a slider that's dragged during a wait is still undone as one step" {
  set_time_limit(180s)
  tab = open_kitchen()
  tab.click("A day")
  for grams in ["40", "30", "20"] {
    tab.type("Keep", grams)
    wait(500ms)
  }

  tab.click("Undo")
  expect date(tab) == "Day 8, 1 pm" and tab.value("Keep") == "50"
}

test "Undo gives back the very kitchen that a loaf was baked from" {
  set_time_limit(180s)
  tab = open_kitchen()
  tab.click("6 hours")
  wait(2s)
  before = tab.stored(:local, "kitchen") else panic("a wait is saved")
  bake(tab, 100, 6)
  expect tab.stored(:local, "kitchen") != before
  tab.click("Undo")
  expect tab.stored(:local, "kitchen") == before
}

test "Undo goes back 50 steps, and no further" {
  set_time_limit(180s)
  tab = open_kitchen()
  for _ in 0..51 { tab.click("An hour") }
  tab.click("Ledger")
  for _ in 0..50 { tab.click("Undo") }
  tab.click("Kitchen")
  expect date(tab) == "Day 8, 1 pm" and tab.is_disabled("Undo")
}

test "undoing a loaf clears it from the bench" {
  tab = open_kitchen()
  bake(tab, 100, 6)
  tab.click("Undo")
  expect tab.is_visible("The baker’s bench is bare")
}

test "Undo can't erase another tab's work" {
  set_time_limit(180s)
  (first, second) = (open_kitchen(), open_kitchen())
  first.click("Feed Agnes")
  second.click("An hour")
  wait(1s)
  expect first.is_disabled("Undo") and not second.is_disabled("Undo")
}

test "every room fits a phone" {
  set_time_limit(180s)
  tab = open_kitchen()
  tab.resize(360, 740)
  bake(tab, 100, 6)
  for room in ["Bakery", "Ledger", "Kitchen"] {
    tab.click(room)
    expect not tab.overflows_horizontally(css("html"))
  }
}

test "nothing breaks under random use" {
  set_time_limit(180s)
  tab = open_kitchen()
  tab.run_random_steps(80)
}
