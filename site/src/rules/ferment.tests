import ./paste { Flour }
import ./strain { Kind }

fn leave(edit batch: Batch, celsius: F64, hours: Int) {
  for _ in 0..hours { ferment(edit batch, celsius) }
}

// Every habit starts from this, which has all six strains.
fn wild_starter() -> Batch {
  var batch = Batch {}
  batch.feed(:rye, 50, 50, 0)
  batch.feed(:white, 50, 50, 0)
  leave(edit batch, 22.0, 48)
  batch
}

fn refresh(edit batch: Batch, keep: Int, flour: Flour) {
  _ = batch.scoop(batch.weight() - keep)
  batch.feed(flour, 100, 100, 0)
}

fn raised(flour: Flour, celsius: F64, keep: Int, hours_apart: Int) -> Batch {
  var batch = wild_starter()
  for _ in 0..20 {
    refresh(edit batch, keep, flour)
    leave(edit batch, celsius, hours_apart)
  }

  batch
}

fn leaders(batch: Batch) -> List<Strain> { Kind.all.filter_map(kind => batch.leader(kind)) }

test "each strain has a habit under which it wins" {
  expect leaders(raised(:white, 22.0, 10, 12)) == [:bakers, :pioneer]
  expect leaders(raised(:white, 22.0, 100, 12)) == [:humble, :vinegar]
  expect leaders(raised(:white, 30.0, 10, 12)) == [:bakers, :yogurt]
  expect leaders(raised(:rye, 14.0, 50, 24)) == [:cellar, :vinegar]
}

test "the flour alone can change which yeast wins" {
  expect raised(:white, 30.0, 50, 12).leader(:yeast) == :bakers
  expect raised(:wheat, 30.0, 50, 12).leader(:yeast) == :humble
}

test "a fed starter doubles within ten hours, and then sinks and sours" {
  var batch = raised(:wheat, 22.0, 50, 24)
  refresh(edit batch, 50, :wheat)
  expect batch.volume() == 250
  leave(edit batch, 22.0, 10)
  expect batch.volume() > 500
  at_peak = batch.acidity()
  leave(edit batch, 22.0, 26)
  expect batch.volume() < 320 and batch.acidity() > at_peak
}

test "a month of neglect kills a warm starter, but not a chilled one" {
  var warm = wild_starter(), chilled = wild_starter()
  leave(edit warm, 30.0, 30 * 24)
  leave(edit chilled, 4.0, 30 * 24)
  expect warm.culture.colonies.size == 0
  expect chilled.crowding(:yeast) > 0.03
}

test "plain water stays lifeless" {
  var batch = Batch {}
  batch.feed(:rye, 0, 100, 0)
  leave(edit batch, 22.0, 48)
  expect batch.culture.colonies.size == 0 and batch.volume() == 100
}
