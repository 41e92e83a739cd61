// What to do about a loaf's largest fault. The baker doesn't guess: she tries other recipes on a
// copy of the jar, and suggests only a change that worked.
import json { Json }
import ./batch { Batch }
import ./gauge { Measures, measure, measure_at_best }
import ./loaf { Loaf, proofed }
import ./recipe {
  ProofHours, Recipe, StarterGrams, least_starter, longest_proof, most_starter, shortest_proof,
}
import ./verdict { Fault, lost_on_card, rosette_score, score, total_lost }

pub type Change = longer | sooner | more_starter | less_starter
pub Change is Json

pub data Remedy {
  // If there's none, all that she can suggest is a better starter.
  change: Change? = none,
  // Whether she's sure that no proof time removes the fault.
  is_beyond_timing: Bool = false,
  is_barely_alive: Bool = false,
}

pub Remedy is Json

// Another recipe, proofed but not yet sliced.
data Trial { recipe: Recipe, at_best: Measures }

// How the loaf would have measured by another recipe. Here and below, `source` is all that was in
// the jar before the loaf was baked.
fn instead(loaf: Loaf, source: Batch, other: Recipe) -> Measures {
  measure(proofed(source, other, loaf.number))
}

// Whether `other` lessens the loaf's largest fault, loses no more points in all, and scores at
// least `least_score`.
spec fn helps(loaf: Loaf, source: Batch, other: Recipe, least_score: Int) -> Bool {
  opaque
  fault = loaf.largest_fault() else return false
  order = loaf.recipe.order
  other != loaf.recipe
    and instead(loaf, source, other) returns _
    and fault.size(order, instead(loaf, source, other)) < fault.size(order, loaf.measures)
    and lost_on_card(order, instead(loaf, source, other)) <= lost_on_card(order, loaf.measures)
    and score(order, instead(loaf, source, other)) >= least_score
}

spec fn leads(change: Change, from: Recipe, to: Recipe) -> Bool {
  match change {
    :longer => to.hours > from.hours and to.starter == from.starter
    :sooner => to.hours < from.hours and to.starter == from.starter
    :more_starter => to.starter > from.starter and to.hours == from.hours
    :less_starter => to.starter < from.starter and to.hours == from.hours
  }
}

// Whether some recipe in that direction, for which the jar had enough, helps.
spec fn works(change: Change, loaf: Loaf, source: Batch, least_score: Int) -> Bool {
  any other: Recipe {
    other.order == loaf.recipe.order
      and other.starter <= source.weight()
      and leads(change, loaf.recipe, other)
      and helps(loaf, source, other, least_score)
  }
}

pub fn Remedy.new(loaf: Loaf, source: Batch) -> Remedy {
  require loaf.recipe.starter <= source.weight()

  // A change that she suggests can be made, lessens the fault that she named, and loses no more
  // points in all.
  claim if result.change is some(change) { works(change, loaf, source, 0) }

  // She rules out timing only if every proof leaves some of the fault.
  claim if result.is_beyond_timing and loaf.largest_fault() is some(named) {
    every hours: ProofHours {
      if instead(loaf, source, Recipe { ..loaf.recipe, hours }) returns measures {
        named.size(loaf.recipe.order, measures) > 0
      }
    }
  }

  // She overlooks no proof that helps, and steers toward a rosette if one of those wins it.
  claim every hours: ProofHours {
    if helps(loaf, source, Recipe { ..loaf.recipe, hours }, 0) {
      result.change is some(:longer | :sooner)
    }
  }

  claim every hours: ProofHours {
    if helps(loaf, source, Recipe { ..loaf.recipe, hours }, rosette_score) {
      result.change is some(change) and works(change, loaf, source, rosette_score)
    }
  }

  // Nor does she overlook half the starter, unless she has a better proof to offer.
  spec halved = Recipe { ..loaf.recipe, starter: max(loaf.recipe.starter / 2, 20) }
  claim if helps(loaf, source, halved, 0) {
    result.change is some(:longer | :sooner | :less_starter)
  }

  fault = loaf.largest_fault() else return Remedy {}
  recipe = loaf.recipe
  count = longest_proof - shortest_proof + 1
  proofs = List.filled_by(count, index => {
    Trial(loaf, source, Recipe { ..recipe, hours: shortest_proof + index })
  })

  prove every hours: ProofHours {
    proofs[hours - shortest_proof].recipe == Recipe { ..recipe, hours }
  }

  timing = change_of_proof(loaf, source, proofs)
  Remedy {
    change: if timing is none { change_of_starter(loaf, source) } else { timing },
    is_beyond_timing: timing is none and proofs.all(it => fault.size(recipe.order, it.at_best) > 0),
    is_barely_alive: source.is_sparse(),
  }
}

// Slicing can only make a trial look worse.
spec fn flatters(trial: Trial, loaf: Loaf, source: Batch) -> Bool {
  order = loaf.recipe.order
  if instead(loaf, source, trial.recipe) returns real {
    total_lost(order, trial.at_best) <= total_lost(order, real)
      and every fault: Fault { fault.size(order, trial.at_best) <= fault.size(order, real) }
  }
}

fn Trial.new(loaf: Loaf, source: Batch, recipe: Recipe) -> Trial {
  claim result.recipe == recipe and flatters(result, loaf, source)

  at_best = measure_at_best(proofed(source, recipe, loaf.number))
  proof {
    if instead(loaf, source, recipe) returns real {
      verdict.smaller_faults_lose_no_more(loaf.recipe.order, at_best, real)
    }
  }

  Trial { recipe, at_best }
}

fn change_of_proof(loaf: Loaf, source: Batch, proofs: [Trial]) -> Change? {
  proved require loaf.recipe.starter <= source.weight()
  proved require every it in proofs {
    it.recipe == Recipe { ..loaf.recipe, hours: it.recipe.hours } and flatters(it, loaf, source)
  }

  claim if result is some(change) { works(change, loaf, source, 0) }

  claim every it in proofs {
    if helps(loaf, source, it.recipe, 0) { result is not none }
  }

  claim every it in proofs {
    if helps(loaf, source, it.recipe, rosette_score) {
      result is some(change) and works(change, loaf, source, rosette_score)
    }
  }

  helpful = try find_help(loaf, source, proofs)
  chosen = find_help(loaf, source, proofs, least_score: rosette_score) else helpful
  if chosen.hours > loaf.recipe.hours { :longer } else { :sooner }
}

fn change_of_starter(loaf: Loaf, source: Batch) -> Change? {
  proved require loaf.recipe.starter <= source.weight()
  claim if result is some(change) { works(change, loaf, source, 0) }
  spec halved = Recipe { ..loaf.recipe, starter: max(loaf.recipe.starter / 2, 20) }
  claim if helps(loaf, source, halved, 0) { result == :less_starter }

  half = max(loaf.recipe.starter / 2, least_starter)
  most = min(source.weight(), most_starter)
  if find_weight(loaf, source, half) is not none { return :less_starter }
  if find_weight(loaf, source, most) is not none { return :more_starter }
  none
}

// Tries this much starter, and halfway to it.
fn find_weight(loaf: Loaf, source: Batch, grams: StarterGrams) -> Recipe? {
  far = Recipe { ..loaf.recipe, starter: grams }
  near = Recipe { ..loaf.recipe, starter: (grams + loaf.recipe.starter) / 2 }
  find_help(loaf, source, [Trial(loaf, source, far), Trial(loaf, source, near)])
}

// Slicing is slow, so this begins with the most promising trial, and skips those that can't help.
fn find_help(loaf: Loaf, source: Batch, trials: [Trial], least_score: Int = 0) -> Recipe? {
  proved require every it in trials { flatters(it, loaf, source) }
  claim match result {
    some(found) => helps(loaf, source, found, least_score) and trials.any(it => it.recipe == found)
    none => every it in trials { not helps(loaf, source, it.recipe, least_score) }
  }

  for trial in trials.sorted_by(it => -score(loaf.recipe.order, it.at_best)) {
    if trial.recipe == loaf.recipe or not is_better(trial.at_best, loaf, least_score) { continue }
    if is_better(instead(loaf, source, trial.recipe), loaf, least_score) { return trial.recipe }
  }

  none
}

fn is_better(measures: Measures, loaf: Loaf, least_score: Int) -> Bool {
  fault = loaf.largest_fault() else return false
  order = loaf.recipe.order
  fault.size(order, measures) < fault.size(order, loaf.measures)
    and total_lost(order, measures) <= total_lost(order, loaf.measures)
    and score(order, measures) >= least_score
}
