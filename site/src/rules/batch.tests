import ./ferment { ferment }

type Hours = Int where 0 <= it <= 48
type Scoop = Int where 0 <= it <= 200

fn ripened(flour: Flour, hours: Hours) -> Batch {
  var batch = Batch {}
  batch.feed(flour, 120, 80, 0)
  for _ in 0..hours { ferment(edit batch, 22.0) }
  batch
}

// All but its gas, which stirring knocks out.
fn amounts(batch: Batch) -> List<Int> {
  Chemistry { sugar, gluten, lactic, acetic, .. } = batch.chemistry
  [sugar, gluten, lactic, acetic] + Strain.all.map(strain => batch.culture.cells(strain))
}

// The claims follow only the grams, and which strains are there.
test "a pour moves its share of the cells, sugar, gluten and acid, to within rounding" (
  flours: (Flour, Flour),
  hours: Hours,
  grams: Scoop,
) {
  var from = ripened(flours.0, hours), into = ripened(flours.1, 24)
  (source, target) = (amounts(from), amounts(into))
  into.blend(from.scoop(grams), :agnes, 0)
  for index, amount in source {
    share = amount * grams / 200
    expect amounts(into)[index] == target[index] + share
    expect amount - share - 1 <= amounts(from)[index] <= amount - share
  }
}

test "a half has its share of the cells, sugar, gluten and acid, and no gas" (
  flour: Flour,
  hours: Hours,
  scooped: Scoop,
) {
  var batch = ripened(flour, hours)
  _ = batch.scoop(scooped)
  if batch.is_empty() { return }
  half = batch.half()
  expect amounts(half) == amounts(batch).map(amount => amount * half.weight() / batch.weight())
  expect half.chemistry.gas == 0
}
