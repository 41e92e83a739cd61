// What to do about a loaf's largest fault. The baker doesn't guess: she tries other recipes on a
// copy of the jar, and suggests only a change that worked.
import json { Json }
import ./batch { Batch }
import ./dough { Dough }
import ./gauge { Measures, measure, measure_at_best }
import ./loaf { Loaf, Recipe, least_starter, longest_proof, most_starter, proofed, shortest_proof }
import ./verdict { rosette_score, score }

pub type Change = longer | sooner | more_starter | less_starter
pub Change is Json

pub data Remedy {
  // If there's none, all that she can suggest is a better starter.
  change: Change? = none,
  // Whether she's sure that no proof time removes the fault.
  is_beyond_timing: Bool = false,
  is_barely_alive: Bool = false,
}

pub Remedy is Json

// Another recipe, proofed but not yet sliced.
data Trial { recipe: Recipe, dough: Dough, at_best: Measures }

// `source` is all that was in the jar before the loaf was baked.
pub fn Remedy.new(loaf: Loaf, source: Batch) -> Remedy {
  fault = loaf.largest_fault() else return Remedy {}
  recipe = loaf.recipe
  var proofs = List<Trial>()
  for hours in shortest_proof..=longest_proof {
    proofs.push(Trial(loaf, source, Recipe { ..recipe, hours }))
  }

  timing = change_of_proof(loaf, proofs)
  Remedy {
    change: if timing is none { change_of_starter(loaf, source) } else { timing },
    is_beyond_timing: timing is none and proofs.all(it => fault.size(recipe.order, it.at_best) > 0),
    is_barely_alive: source.is_sparse(),
  }
}

fn Trial.new(loaf: Loaf, source: Batch, recipe: Recipe) -> Trial {
  dough = proofed(source, recipe, loaf.number)
  Trial { recipe, dough, at_best: measure_at_best(dough) }
}

fn change_of_proof(loaf: Loaf, proofs: [Trial]) -> Change? {
  helpful = try find_help(loaf, proofs)
  hours = (find_help(loaf, proofs, least_score: rosette_score) else helpful).hours
  if hours > loaf.recipe.hours { :longer } else { :sooner }
}

fn change_of_starter(loaf: Loaf, source: Batch) -> Change? {
  grams = loaf.recipe.starter
  if is_help_toward(loaf, source, max(grams / 2, least_starter)) { return :less_starter }
  if is_help_toward(loaf, source, min(source.weight(), most_starter)) { return :more_starter }
  none
}

// Tries this much starter, and halfway to it.
fn is_help_toward(loaf: Loaf, source: Batch, grams: Int) -> Bool {
  trials = [grams, (grams + loaf.recipe.starter) / 2].map(starter => Trial(loaf, source, Recipe {
    ..loaf.recipe,
    starter,
  }))

  find_help(loaf, trials) is not none
}

// Slicing is slow, so this begins with the most promising trial, and skips those that can't help.
fn find_help(loaf: Loaf, trials: [Trial], least_score: Int = 0) -> Recipe? {
  for trial in trials.sorted_by(it => -score(loaf.recipe.order, it.at_best)) {
    if trial.recipe == loaf.recipe or not is_better(trial.at_best, loaf, least_score) { continue }
    if is_better(measure(trial.dough), loaf, least_score) { return trial.recipe }
  }

  none
}

fn is_better(measures: Measures, loaf: Loaf, least_score: Int) -> Bool {
  fault = loaf.largest_fault() else return false
  order = loaf.recipe.order
  fault.size(order, measures) < fault.size(order, loaf.measures)
    and score(order, measures) >= max(loaf.score(), least_score)
}
