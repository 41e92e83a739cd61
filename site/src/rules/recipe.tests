import json

test "another order brings its usual flour and leaves the rest, and the same one changes nothing" {
  mine = Recipe { ..Recipe(:dark, 60, 5, water: 400, cold_hours: 12), wheat: 100, rye: 350 }
  expect mine.for_order(:dark) == mine
  expect mine.for_order(:harbor) == Recipe(:harbor, 60, 5, water: 400, cold_hours: 12)
  expect mine.for_order(:harbor).fresh_paste() == Paste { white: 500, water: 400 }
  expect mine.for_order(:harbor).for_order(:dark).fresh_paste()
    == Paste { white: 200, rye: 300, water: 400 }
}

// Whether a Dark rye with 100 g of whole wheat can be read, once one of its amounts is replaced.
fn reads_with(field: Str, amount: Int) -> Bool {
  saved = json.encode(Recipe { ..Recipe(:dark, 100, 8), wheat: 100 })
  (before, some(rest)) = saved.cut_text("\"{field}\":") else panic("there's no such field")
  after = rest[rest.bytes.skip(0, ascii_set("0123456789"))..]
  json.try_decode<Recipe>("{before}\"{field}\":{amount}{after}") is not none
}

test "a recipe has only the amounts that can be chosen" {
  expect [-25, 0, 10, 200, 225].filter(it => reads_with("wheat", it)) == [0, 200]
  expect [275, 300, 310, 400, 425].filter(it => reads_with("rye", it)) == [300, 400]
  expect [275, 300, 360, 450, 475].filter(it => reads_with("water", it)) == [300, 450]
  expect [-4, 0, 6, 48, 52].filter(it => reads_with("cold_hours", it)) == [0, 48]
}
