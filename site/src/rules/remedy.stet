// What to do about a loaf's largest fault. The baker doesn't guess: she tries other recipes on a
// copy of the jar, and names the change that worked best.
import json { Json }
import ./batch { Batch }
import ./change { Change, Rank, changes_to_try, is_tried, wins_tie }
import ./gauge { Measures, measure, measure_at_best }
import ./loaf { Loaf, proofed }
import ./old_loaf { Direction }
import ./recipe { ColdHours, WarmHours }
import ./verdict { Fault, lost_on_card, score, total_lost }

// A change of recipe, and what its loaf would score.
pub data Suggestion { change: Change, score: Int }
pub Suggestion is Json

pub data Remedy {
  // If there's none, all that she can suggest is a better starter.
  suggestion: Suggestion? = none,
  // No new loaf has one, and only old_loaf.stet reads it.
  old_direction: Direction? = none,
  // Whether she's sure that neither proof, changed alone, removes the fault.
  is_beyond_timing: Bool = false,
  is_barely_alive: Bool = false,
}

// That field was called `change` when it was saved, before there was a Change.
pub Remedy is Json { old_direction as "change" }

// A change of recipe, and how its loaf measures, or would at best if it hasn't been sliced.
data Trial { change: Change, measures: Measures }

// How the loaf would have measured with one change. Here and below, `source` is all that was in the
// jar before the loaf was baked.
fn instead(loaf: Loaf, source: Batch, change: Change) -> Measures {
  measure(proofed(source, change.applied_to(loaf.recipe), loaf.dough.luck))
}

// Whether a change lessens the loaf's largest fault, and loses fewer points in all.
spec fn helps(loaf: Loaf, source: Batch, change: Change) -> Bool {
  opaque
  fault = loaf.largest_fault() else return false
  order = loaf.recipe.order
  change.applied_to(loaf.recipe) != loaf.recipe
    and instead(loaf, source, change) returns _
    and fault.size(order, instead(loaf, source, change)) < fault.size(order, loaf.measures)
    and lost_on_card(order, instead(loaf, source, change)) < lost_on_card(order, loaf.measures)
}

// Whether `one` loses fewer points in all than `other`, or as many without losing the tie. The
// usual flour is her last resort, whatever it loses.
spec fn is_as_good(loaf: Loaf, source: Batch, one: Change, other: Change) -> Bool {
  if one == :usual_flour or other == :usual_flour { return other == :usual_flour }
  lost = lost_on_card(loaf.recipe.order, instead(loaf, source, one))
  rival = lost_on_card(loaf.recipe.order, instead(loaf, source, other))
  one == other or lost < rival or (lost == rival and wins_tie(one, other, loaf.recipe))
}

spec fn leaves_some(fault: Fault, loaf: Loaf, source: Batch, change: Change) -> Bool {
  if instead(loaf, source, change) returns measures { fault.size(loaf.recipe.order, measures) > 0 }
}

pub fn Remedy.new(loaf: Loaf, source: Batch) -> Remedy {
  require loaf.recipe.starter <= source.weight()

  // The change that she names is one that she tries, and the jar had enough for it. It helps, and
  // gets just the score that she says.
  claim if result.suggestion is some(named) {
    is_tried(named.change, loaf.recipe, source.weight())
      and named.change.applied_to(loaf.recipe).starter <= source.weight()
      and helps(loaf, source, named.change)
      and named.score == score(loaf.recipe.order, instead(loaf, source, named.change))
  }

  // Whatever counts as help, following her gets you somewhere.
  claim if result.suggestion is some(named) {
    named.score >= loaf.score()
      and lost_on_card(loaf.recipe.order, instead(loaf, source, named.change))
        < lost_on_card(loaf.recipe.order, loaf.measures)
  }

  // She overlooks none that helps, and names the best of them.
  claim every other: Change {
    if is_tried(other, loaf.recipe, source.weight()) and helps(loaf, source, other) {
      result.suggestion is some(named) and is_as_good(loaf, source, named.change, other)
    }
  }

  // She never sends you off to mend a jar when the usual flour would help.
  claim if helps(loaf, source, :usual_flour) { result.suggestion is not none }

  // She rules out timing only if every warm proof and every cold proof leaves some of the fault.
  claim if result.is_beyond_timing and loaf.largest_fault() is some(named) {
    (every hours: WarmHours { leaves_some(named, loaf, source, :warm(hours)) })
      and every hours: ColdHours { leaves_some(named, loaf, source, :cold(hours)) }
  }

  claim result.old_direction is none

  fault = loaf.largest_fault() else return Remedy {}
  order = loaf.recipe.order
  trials =
    changes_to_try(loaf.recipe, source.weight()).map(change => unsliced(loaf, source, change))
  best = best_help(loaf, source, trials)
  proofs = trials.filter(it => it.change.is_of_timing())

  // No proof of either kind is left out.
  prove every change: Change {
    if change.is_of_timing() {
      proofs.any(it => it.change == change and flatters(it, loaf, source))
    }
  }

  Remedy {
    suggestion: best.map(it => Suggestion { change: it.change, score: score(order, it.measures) }),
    is_beyond_timing: best?.change.is_of_timing() != true
      and proofs.all(it => fault.size(order, it.measures) > 0),
    is_barely_alive: source.is_sparse(),
  }
}

// Slicing can only make a trial look worse.
spec fn flatters(trial: Trial, loaf: Loaf, source: Batch) -> Bool {
  order = loaf.recipe.order
  if instead(loaf, source, trial.change) returns real {
    total_lost(order, trial.measures) <= total_lost(order, real)
      and every fault: Fault { fault.size(order, trial.measures) <= fault.size(order, real) }
  }
}

fn unsliced(loaf: Loaf, source: Batch, change: Change) -> Trial {
  claim result.change == change and flatters(result, loaf, source)

  at_best = measure_at_best(proofed(source, change.applied_to(loaf.recipe), loaf.dough.luck))
  proof {
    if instead(loaf, source, change) returns real {
      verdict.smaller_faults_lose_no_more(loaf.recipe.order, at_best, real)
    }
  }

  Trial { change, measures: at_best }
}

// Slicing is slow, so this begins with the most promising trial, and skips those that can't win.
fn best_help(loaf: Loaf, source: Batch, trials: [Trial]) -> Trial? {
  proved require every it in trials { flatters(it, loaf, source) }
  claim if result is some(best) {
    trials.any(it => it.change == best.change) and is_sliced_help(best, loaf, source)
  }

  claim every it in trials {
    if helps(loaf, source, it.change) {
      result is some(best) and is_as_good(loaf, source, best.change, it.change)
    }
  }

  var best: Trial? = none
  ranked = trials.sorted_by(it => it.rank(loaf))
  for at, trial in ranked {
    invariant every it in ranked[..at] {
      if helps(loaf, source, it.change) {
        best is some(found) and is_as_good(loaf, source, found.change, it.change)
      }
    }

    if sliced_if_better(loaf, source, trial, best) is some(better) { best = better }
  }

  best
}

fn sliced_if_better(loaf: Loaf, source: Batch, trial: Trial, best: Trial?) -> Trial? {
  proved require flatters(trial, loaf, source)
  proved require if best is some(rival) { is_sliced_help(rival, loaf, source) }
  claim if result is some(better) {
    better.change == trial.change
      and is_sliced_help(better, loaf, source)
      and if best is some(rival) { is_as_good(loaf, source, better.change, rival.change) }
  }

  claim if result is none and helps(loaf, source, trial.change) {
    best is some(rival) and is_as_good(loaf, source, rival.change, trial.change)
  }

  if not trial.wins(loaf, best) { return none }
  sliced = Trial { ..trial, measures: instead(loaf, source, trial.change) }
  if sliced.wins(loaf, best) { sliced } else { none }
}

spec fn is_sliced_help(trial: Trial, loaf: Loaf, source: Batch) -> Bool {
  helps(loaf, source, trial.change) and trial.measures == instead(loaf, source, trial.change)
}

// Whether it helps, and beats the best so far.
fn Trial.wins(self, loaf: Loaf, best: Trial?) -> Bool {
  fault = loaf.largest_fault() else return false
  order = loaf.recipe.order
  @change.applied_to(loaf.recipe) != loaf.recipe
    and fault.size(order, @measures) < fault.size(order, loaf.measures)
    and total_lost(order, @measures) < total_lost(order, loaf.measures)
    and (if best is some(rival) { @rank(loaf) < rival.rank(loaf) } else { true })
}

fn Trial.rank(self, loaf: Loaf) -> Rank {
  @change.rank(loaf.recipe, total_lost(loaf.recipe.order, @measures))
}
