// Proofs of what comes of following the baker's advice, by undoing a loaf and baking again. None of
// this runs.
import ./batch { Batch }
import ./loaf { Loaf, bake }
import ./names { JarName }
import ./recipe { Recipe }
import ./verdict { lost_on_card }

// Whoever undoes a loaf and bakes what she named isn't refused, gets just the score that she said,
// and loses fewer points in all.
pub proof fn advice_comes_true(
  source: Batch,
  recipe: Recipe,
  luck: Int,
  number: Int,
  jar: JarName,
  hour: Size,
) {
  require recipe.starter <= source.weight()
  claim if bake(source, recipe, luck, number, jar, hour) returns first {
    if first.remedy.suggestion is some(named) {
      advised = named.change.applied_to(recipe)
      advised.starter <= source.weight()
        and if bake(source, advised, luck, number, jar, hour) returns second {
          second.score() == named.score
            and second.score() >= first.score()
            and lost_on_card(advised.order, second.measures)
              < lost_on_card(recipe.order, first.measures)
        }
    }
  }
}

// Someone bakes each of these loaves in turn, having undone the last to do as she said of it.
// However long they go on, they never come back to the recipe that they began with.
pub proof fn advice_never_circles(source: Batch, luck: Int, loaves: [Loaf]) {
  require loaves.size >= 2
  require every it in loaves { is_baked_from(source, luck, it) }
  require every at in 1..loaves.size { loaves[at].recipe == advised_by(loaves[at - 1]) }

  spec last = loaves[loaves.size - 1]
  claim lost_by(last) < lost_by(loaves[0])
  claim last.recipe != loaves[0].recipe

  advice_gains(source, luck, loaves[0], loaves[1])
  if loaves.size > 2 { advice_never_circles(source, luck, loaves[1..]) }
}

proof fn advice_gains(source: Batch, luck: Int, first: Loaf, second: Loaf) {
  require is_baked_from(source, luck, first) and is_baked_from(source, luck, second)
  require second.recipe == advised_by(first)
  claim lost_by(second) < lost_by(first)
}

spec fn is_baked_from(source: Batch, luck: Int, loaf: Loaf) -> Bool {
  loaf.recipe.starter <= source.weight()
    and bake(source, loaf.recipe, luck, loaf.number, loaf.jar, loaf.hour) returns _
    and loaf == bake(source, loaf.recipe, luck, loaf.number, loaf.jar, loaf.hour)
}

spec fn advised_by(loaf: Loaf) -> Recipe? {
  (try loaf.remedy.suggestion).change.applied_to(loaf.recipe)
}

spec fn lost_by(loaf: Loaf) -> Int { lost_on_card(loaf.recipe.order, loaf.measures) }
