test "her four weights are half, the most, and halfway to each, within the limits" {
  expect weights(101, 250) == [50, 75, 150, 200]
  expect weights(30, 45) == [20, 25, 37, 45]
}

fn weights(starter: StarterGrams, in_jar: Grams) -> List<Int> {
  changes_to_try(Recipe(:country, starter, 6), in_jar)
    .filter_map(change => if change is :starter(grams) { some(Int(grams)) } else { none })
    .sorted()
}

test "a tie goes by her list, then to the smaller change, then to the lower amount" {
  in_order: List<Change> = [
    :warm(7), :warm(4), :warm(8), :warm(16), :cold(8), :cold(16), :cold(0), :starter(75),
    :starter(50), :starter(150), :water(325), :water(375), :water(300),
  ]
  recipe = Recipe(:country, 100, 6, cold_hours: 12)
  expect in_order.reversed().sorted_by(it => it.rank(recipe, 10)) == in_order
}

test "the usual flour comes after any amount, even if it loses fewer points" {
  recipe = Recipe { ..Recipe(:country, 100, 6), rye: 500 }
  expect Change.water(450).rank(recipe, 200) < Change.usual_flour.rank(recipe, 0)
}
