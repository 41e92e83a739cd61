// What to do about a loaf's largest fault. The baker doesn't guess: she tries other recipes on a
// copy of the jar, and suggests only a change that worked.
import json { Json }
import ./batch { Batch }
import ./gauge { Measures, measure, measure_at_best }
import ./loaf {
  Loaf, ProofHours, Recipe, StarterGrams, least_starter, longest_proof, most_starter, proofed,
  shortest_proof,
}
import ./verdict { rosette_score, score }

pub type Change = longer | sooner | more_starter | less_starter
pub Change is Json

pub data Remedy {
  // If there's none, all that she can suggest is a better starter.
  change: Change? = none,
  // Whether she's sure that no proof time removes the fault.
  is_beyond_timing: Bool = false,
  is_barely_alive: Bool = false,
}

pub Remedy is Json

// Another recipe, proofed but not yet sliced.
data Trial { recipe: Recipe, at_best: Measures }

// Whether baking `other` instead lessens the loaf's largest fault, with a score no lower. Here and
// below, `source` is all that was in the jar before the loaf was baked.
spec fn helps(loaf: Loaf, source: Batch, other: Recipe) -> Bool {
  opaque
  fault = loaf.largest_fault() else return false
  (order, instead) = (loaf.recipe.order, measure(proofed(source, other, loaf.number)))
  fault.size(order, instead) < fault.size(order, loaf.measures)
    and score(order, instead) >= loaf.score()
}

spec fn leads(change: Change, from: Recipe, to: Recipe) -> Bool {
  match change {
    :longer => to.hours > from.hours and to.starter == from.starter
    :sooner => to.hours < from.hours and to.starter == from.starter
    :more_starter => to.starter > from.starter and to.hours == from.hours
    :less_starter => to.starter < from.starter and to.hours == from.hours
  }
}

spec fn works(change: Change, loaf: Loaf, source: Batch) -> Bool {
  any other: Recipe {
    other.order == loaf.recipe.order
      and other.starter <= source.weight()
      and leads(change, loaf.recipe, other)
      and helps(loaf, source, other)
  }
}

pub fn Remedy.new(loaf: Loaf, source: Batch) -> Remedy {
  require loaf.recipe.starter <= source.weight()
  claim if result.change is some(change) { works(change, loaf, source) }

  claim if result.is_beyond_timing and loaf.largest_fault() is some(named) {
    every hours: ProofHours {
      if measure(proofed(source, Recipe { ..loaf.recipe, hours }, loaf.number)) returns instead {
        named.size(loaf.recipe.order, instead) > 0
      }
    }
  }

  fault = loaf.largest_fault() else return Remedy {}
  recipe = loaf.recipe
  proofs = List.filled_by(longest_proof - shortest_proof + 1, index => Trial(loaf, source, Recipe {
    ..recipe,
    hours: shortest_proof + index,
  }))

  prove every hours: ProofHours {
    proofs[hours - shortest_proof] == Trial(loaf, source, Recipe { ..recipe, hours })
  }

  timing = change_of_proof(loaf, source, proofs)
  Remedy {
    change: if timing is none { change_of_starter(loaf, source) } else { timing },
    is_beyond_timing: timing is none and proofs.all(it => fault.size(recipe.order, it.at_best) > 0),
    is_barely_alive: source.is_sparse(),
  }
}

fn Trial.new(loaf: Loaf, source: Batch, recipe: Recipe) -> Trial {
  claim result.recipe == recipe

  Trial { recipe, at_best: measure_at_best(proofed(source, recipe, loaf.number)) }
}

fn change_of_proof(loaf: Loaf, source: Batch, proofs: [Trial]) -> Change? {
  proved require loaf.recipe.starter <= source.weight()
  proved require every it in proofs {
    it.recipe == Recipe { ..loaf.recipe, hours: it.recipe.hours }
  }

  claim if result is some(change) { works(change, loaf, source) }

  helpful = try find_help(loaf, source, proofs)
  chosen = find_help(loaf, source, proofs, least_score: rosette_score) else helpful
  if chosen.hours > loaf.recipe.hours { :longer } else { :sooner }
}

fn change_of_starter(loaf: Loaf, source: Batch) -> Change? {
  proved require loaf.recipe.starter <= source.weight()
  claim if result is some(change) { works(change, loaf, source) }

  half = max(loaf.recipe.starter / 2, least_starter)
  most = min(source.weight(), most_starter)
  if find_weight(loaf, source, half) is not none { return :less_starter }
  if find_weight(loaf, source, most) is not none { return :more_starter }
  none
}

// Tries this much starter, and halfway to it.
fn find_weight(loaf: Loaf, source: Batch, grams: StarterGrams) -> Recipe? {
  far = Recipe { ..loaf.recipe, starter: grams }
  near = Recipe { ..loaf.recipe, starter: (grams + loaf.recipe.starter) / 2 }
  find_help(loaf, source, [Trial(loaf, source, far), Trial(loaf, source, near)])
}

// Slicing is slow, so this begins with the most promising trial, and skips those that can't help.
fn find_help(loaf: Loaf, source: Batch, trials: [Trial], least_score: Int = 0) -> Recipe? {
  claim if result is some(found) {
    found != loaf.recipe and helps(loaf, source, found) and trials.any(it => it.recipe == found)
  }

  for trial in trials.sorted_by(it => -score(loaf.recipe.order, it.at_best)) {
    if trial.recipe == loaf.recipe or not is_better(trial.at_best, loaf, least_score) { continue }
    measures = measure(proofed(source, trial.recipe, loaf.number))
    if is_better(measures, loaf, least_score) { return trial.recipe }
  }

  none
}

fn is_better(measures: Measures, loaf: Loaf, least_score: Int) -> Bool {
  fault = loaf.largest_fault() else return false
  order = loaf.recipe.order
  fault.size(order, measures) < fault.size(order, loaf.measures)
    and score(order, measures) >= max(loaf.score(), least_score)
}
