import ./names { JarName }
import ./opening { inherited_kitchen }

test "the inherited jars are at three different stages" {
  kitchen = inherited_kitchen()
  expect JarName.all.map(name => mood_of(kitchen.jar(name))) == [:rising, :peak, :starving]
}

test "a fed jar goes through each mood in turn" {
  var kitchen = inherited_kitchen()
  kitchen.apply(:feed(:agnes))
  var jar = copy kitchen.jar(:agnes)
  var moods = List<Mood>()
  for _ in 0..2000 {
    if moods.last() != mood_of(jar) { moods.push(mood_of(jar)) }
    jar.pass_hour()
  }

  expect moods == [:fresh, :rising, :peak, :sinking, :starving, :lifeless]
}

test "the peak comes when it was forecast" {
  kitchen = inherited_kitchen()
  var jar = copy kitchen.jar(:agnes)
  for _ in 0..hours_to_peak(jar) { jar.pass_hour() }
  forecast = jar.batch.volume()
  for _ in 0..24 { jar.pass_hour() }
  expect jar.high_mark == forecast
}

expect mood_of(Jar {}) == :empty and hours_to_peak(Jar {}) == 0
