// Helpers for any test that works a kitchen directly. Those for the page are in ../helpers.tests.
import random { Rng }
import ./advice { Advice }
import ./jar { Habit, Routine }
import ./kitchen { Kitchen }
import ./loaf { Loaf }
import ./names { JarName }
import ./paste { Flour }
import ./recipe { Recipe }

pub fn pass(edit kitchen: Kitchen, hours: Int) {
  for _ in 0..hours { kitchen.apply(:pass_hour) }
}

// It leaves the caller's kitchen as it was, as Undo would.
pub fn baked(take kitchen: Kitchen, name: JarName, recipe: Recipe) -> Loaf {
  kitchen.apply(:bake(name, recipe))
  kitchen.loaves.last() else panic("a loaf was just baked")
}

pub fn judged(loaf: Loaf) -> (Text, Int) { (Advice(loaf).headline, loaf.score()) }

pub fn says(loaf: Loaf, words: Str) -> Bool { Advice(loaf).remedy.lower_ascii().contains(words) }

pub fn draw(edit rng: Rng, least: Int, most: Int) -> Int { least + rng.below(most - least + 1) }

pub fn one_of<T: Copy>(edit rng: Rng, choices: [T]) -> T { choices[rng.below(choices.size)] }

pub fn drawn_habit(edit rng: Rng) -> Habit {
  Habit {
    keep: draw(edit rng, 0, 100),
    flour: one_of(edit rng, Flour.all),
    flour_grams: draw(edit rng, 10, 125),
    water: draw(edit rng, 10, 125),
    routine: one_of(edit rng, Routine.all),
  }
}
