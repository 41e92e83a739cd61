// What it means for two jars to be twins, how to spot them, and the proof that they stay so.
import ./batch { Batch }
import ./ferment { ferment, meals, next_chemistry, next_count, pace }
import ./jar { Jar }
import ./kitchen { Kitchen }
import ./names { JarName }
import ./paste { Grams, mass }
import ./strain { Strain }

// They may differ only in the record of where their strains came from.
pub spec fn hold_the_same(one: Batch, other: Batch) -> Bool {
  one.paste == other.paste
    and one.chemistry == other.chemistry
    and every strain: Strain { one.culture.cells(strain) == other.culture.cells(strain) }
}

// Each has its own chart. All else is alike, including any field that's added later.
pub spec fn are_twins(one: Jar, other: Jar) -> Bool {
  hold_the_same(one.batch, other.batch)
    and identical(Jar { ..one, batch: other.batch, chart: other.chart }, other)
}

// The two jars that `from` could be poured into, if they're twins with something in them.
pub fn twins_besides(kitchen: Kitchen, from: JarName) -> (JarName, JarName)? {
  claim every one: JarName {
    every other: JarName {
      (result == some((one, other)))
        == (one != from
          and other != from
          and Int(one) < Int(other)
          and are_twins(kitchen.jar(one), kitchen.jar(other))
          and mass(kitchen.jar(one).batch.paste) > 0)
    }
  }

  names: (JarName, JarName) = match from {
    :agnes => (:boris, :clover)
    :boris => (:agnes, :clover)
    :clover => (:agnes, :boris)
  }

  (first, second) = (kitchen.jar(names.0), kitchen.jar(names.1))

  // Comparing whole jars covers any field that's added later. So the first borrows the two things
  // in which twins may differ: the chart, and the culture, which records where each strain came
  // from. The culture's cells have to match, and are compared apart.
  batch = Batch { ..first.batch, culture: second.batch.culture }
  is_alike = Jar { ..first, batch, chart: second.chart } == second
    and Strain.all.all(it => first.batch.culture.cells(it) == second.batch.culture.cells(it))
  if is_alike and not first.batch.is_empty() { names } else { none }
}

// What the kitchen's steps do to the paste in a jar, short of pouring more in.
pub type Treatment = scoop(Grams) | meal(hour: Size) | pass_hour

fn treated(take jar: Jar, treatment: Treatment) -> Jar {
  match treatment {
    :scoop(grams) => _ = jar.scoop(grams)
    :meal(hour) => jar.add_meal(hour)
    :pass_hour => jar.pass_hour()
  }

  jar
}

pub proof fn twins_stay_alike(one: Jar, other: Jar, treatment: Treatment) {
  require are_twins(one, other)
  claim if treated(one, treatment) returns first and treated(other, treatment) returns second {
    are_twins(first, second)
  }

  ferments_alike(one.batch, other.batch, F64(one.place.celsius))
}

fn fermented(take batch: Batch, celsius: F64) -> Batch {
  ferment(edit batch, celsius)
  batch
}

// Where a strain came from makes no difference to how it lives.
pub proof fn ferments_alike(one: Batch, other: Batch, celsius: F64) {
  require hold_the_same(one, other)
  claim if fermented(one, celsius) returns first and fermented(other, celsius) returns second {
    hold_the_same(first, second)
  }

  prove every strain: Strain { identical(one.density(strain), other.density(strain)) }
  prove every strain: Strain {
    identical(one.crowding(strain.kind), other.crowding(strain.kind))
  }

  prove every strain: Strain {
    identical(pace(one, strain, celsius), pace(other, strain, celsius))
  }

  prove every strain: Strain {
    next_count(one, strain, celsius) == next_count(other, strain, celsius)
  }

  prove identical(meals(one, celsius), meals(other, celsius))
  prove next_chemistry(one, celsius) == next_chemistry(other, celsius)
}
