import random { Rng }
import ./advice { Advice }
import ./jar { Habit, Place, Routine }
import ./kitchen { Kitchen }
import ./recipe { Recipe }
import ./names { JarName }
import ./opening { inherited_kitchen }
import ./paste { Flour }
import ./strain { Strain }

test "the inherited jars are at three different stages" {
  kitchen = inherited_kitchen()
  expect JarName.all.map(name => mood_of(kitchen.jar(name))) == [:rising, :peak, :starving]
}

test "a fed jar goes through each mood in turn" {
  var kitchen = inherited_kitchen()
  kitchen.apply(:feed(:agnes))
  var jar = copy kitchen.jar(:agnes)
  var moods = List<Mood>()
  for _ in 0..2000 {
    if moods.last() != mood_of(jar) { moods.push(mood_of(jar)) }
    jar.pass_hour()
  }

  expect moods == [:fresh, :rising, :peak, :sinking, :starving, :lifeless]
}

test "the peak comes when it was forecast" {
  kitchen = inherited_kitchen()
  var jar = copy kitchen.jar(:agnes)
  for _ in 0..hours_to_peak(jar) { jar.pass_hour() }
  forecast = jar.batch.volume()
  for _ in 0..24 { jar.pass_hour() }
  expect jar.high_mark == forecast
}

expect mood_of(Jar {}) == :empty and hours_to_peak(Jar {}) == 0

test "a chilled jar is washed out by daily feedings, but not by weekly ones" {
  routine = each(Routine.daily, Routine.weekly)
  var kitchen = inherited_kitchen()
  kitchen.apply(:adopt(:boris, Habit { flour: :rye, routine }))
  kitchen.apply(:move(:boris, :icebox))
  for _ in 0..21 * 24 { kitchen.apply(:pass_hour) }
  expect kitchen.jar(:boris).batch.is_sparse() == (routine == :daily)
  expect is_washing_out(kitchen.jar(:boris)) == (routine == :daily)
}

fn waited(take kitchen: Kitchen, hours: Int) -> Kitchen {
  for _ in 0..hours { kitchen.apply(:pass_hour) }
  kitchen
}

fn is_called_barely_alive(take kitchen: Kitchen, name: JarName) -> Bool {
  kitchen.apply(:bake(name, Recipe(:country, 20, 2)))
  Advice(kitchen.loaves[0]).remedy.contains("barely alive")
}

// The jar has some past and some habit. It's usually in the icebox, and now and then it's empty.
fn drawn_kitchen(edit rng: Rng, name: JarName) -> Kitchen {
  var kitchen = waited(inherited_kitchen(), rng.below(100))
  if rng.below(4) > 0 {
    kitchen.apply(:move(name, :icebox))
  } else {
    kitchen.apply(:move(name, Place.all[rng.below(Place.all.size)]))
  }

  kitchen.apply(:adopt(name, Habit {
    keep: rng.below(101),
    flour: Flour.all[rng.below(Flour.all.size)],
    flour_grams: 10 + rng.below(116),
    water: 10 + rng.below(116),
    routine: Routine.all[rng.below(Routine.all.size)],
  }))

  weight = kitchen.jar(name).batch.weight()
  kitchen.apply(:discard(name, if rng.below(10) == 0 { weight } else { rng.below(weight) }))
  kitchen
}

test "a chilled jar is warned just when four weeks of its routine leave it barely alive" (
  seed: Int,
) {
  set_time_limit(180s)
  var rng = random.new(seed)
  name = JarName.all[rng.below(JarName.all.size)]
  kitchen = drawn_kitchen(edit rng, name)
  jar = kitchen.jar(name)
  if jar.place == :icebox and jar.batch.weight() > 0 and jar.habit.routine != :by_hand {
    expect is_washing_out(jar) == is_called_barely_alive(waited(kitchen, 672), name)
  } else {
    expect not is_washing_out(jar)
  }
}

test "a forecast is just what 672 hours bring, to the cell and the microgram" (seed: Int) {
  set_time_limit(180s)
  var rng = random.new(seed)
  kitchen = drawn_kitchen(edit rng, :agnes)
  foreseen = forecast(kitchen.jar(:agnes))
  later = waited(kitchen, 672)
  real = later.jar(:agnes).batch
  expect foreseen.paste == real.paste and foreseen.chemistry == real.chemistry
  for strain in Strain.all {
    expect foreseen.culture.cells(strain) == real.culture.cells(strain)
  }
}
