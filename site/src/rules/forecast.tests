import random { Rng }
import ./advice { Advice }
import ./fixtures { baked, drawn_habit, one_of, pass }
import ./jar { Habit, Place, Routine }
import ./kitchen { Kitchen }
import ./recipe { Recipe }
import ./names { JarName }
import ./opening { inherited_kitchen }
import ./strain { Strain }

test "a chilled jar is washed out by daily feedings, but not by weekly ones" {
  routine = each(Routine.daily, Routine.weekly)
  var kitchen = inherited_kitchen()
  kitchen.apply(:adopt(:boris, Habit { flour: :rye, routine }))
  kitchen.apply(:move(:boris, :icebox))
  pass(edit kitchen, 21 * 24)
  expect kitchen.jar(:boris).batch.is_sparse() == (routine == :daily)
  expect is_washing_out(kitchen.jar(:boris)) == (routine == :daily)
}

// The jar has some past and some habit. It's usually in the icebox, and now and then it's empty.
fn kitchen_to_forecast(edit rng: Rng, name: JarName) -> Kitchen {
  var kitchen = inherited_kitchen()
  pass(edit kitchen, rng.below(100))
  place: Place = if rng.below(4) > 0 { :icebox } else { one_of(edit rng, Place.all) }
  kitchen.apply(:move(name, place))
  kitchen.apply(:adopt(name, drawn_habit(edit rng)))
  weight = kitchen.jar(name).batch.weight()
  kitchen.apply(:discard(name, if rng.below(10) == 0 { weight } else { rng.below(weight) }))
  kitchen
}

test "a chilled jar is warned just when four weeks of its routine leave it barely alive" (
  seed: Int,
) {
  set_time_limit(180s)
  var rng = random.new(seed)
  name = one_of(edit rng, JarName.all)
  var kitchen = kitchen_to_forecast(edit rng, name)
  jar = copy kitchen.jar(name)
  if jar.place == :icebox and jar.batch.weight() > 0 and jar.habit.routine != :by_hand {
    pass(edit kitchen, 672)
    said = Advice(baked(kitchen, name, Recipe(:country, 20, 2))).remedy
    expect is_washing_out(jar) == said.contains("barely alive")
  } else {
    expect not is_washing_out(jar)
  }
}

test "a forecast is just what 672 hours bring, to the cell and the microgram" (seed: Int) {
  set_time_limit(180s)
  var rng = random.new(seed)
  var kitchen = kitchen_to_forecast(edit rng, :agnes)
  foreseen = forecast(kitchen.jar(:agnes))
  pass(edit kitchen, 672)
  real = kitchen.jar(:agnes).batch
  expect foreseen.paste == real.paste and foreseen.chemistry == real.chemistry
  for strain in Strain.all {
    expect foreseen.culture.cells(strain) == real.culture.cells(strain)
  }
}
