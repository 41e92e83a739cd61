// What it means for two jars to be twins. These are words for claims, and none of them runs.
import ./batch { Batch }
import ./jar { Jar }
import ./kitchen { Kitchen }
import ./names { JarName }
import ./paste { Ingredient, mass }
import ./strain { Strain }

// They may differ only in the record of where their strains came from.
spec fn hold_the_same(one: Batch, other: Batch) -> Bool {
  one.paste == other.paste
    and one.chemistry == other.chemistry
    and every strain: Strain { one.culture.cells(strain) == other.culture.cells(strain) }
}

// Each has its own chart. All else is alike, including any field that's added later.
spec fn are_twins(one: Jar, other: Jar) -> Bool {
  hold_the_same(one.batch, other.batch)
    and identical(Jar { ..one, batch: other.batch, diary: other.diary }, other)
}

pub spec fn is_split(before: Kitchen, after: Kitchen, from: JarName, into: JarName) -> Bool {
  opaque
  (was, parent) = (before.jar(from), after.jar(from))
  are_twins(parent, after.jar(into))
    and parent.batch.chemistry.gas == 0
    and parent.hours_unfed == was.hours_unfed
    and parent.next_seed is not none
    // It never leaves the jars empty, or costs more than a gram of anything.
    and mass(parent.batch.paste) > 0
    and (every item: Ingredient {
      0 <= was.batch.paste.grams(item) - 2 * parent.batch.paste.grams(item) <= 1
    })
    and every name: JarName {
      identical(after.jar(name).diary, before.jar(name).diary)
        and (name == from or name == into or identical(after.jar(name), before.jar(name)))
    }
}
