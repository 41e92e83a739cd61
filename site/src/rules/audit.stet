// What an auditor would ask of a step, given the kitchen before it and the kitchen after it. These
// are the words for `Kitchen.apply`'s claims, and none of them runs. They describe a Kitchen,
// whose own claims use them, so this file and kitchen.stet have to import each other.
import ./culture { Origin }
import ./jar { capacity }
import ./kitchen { Kitchen, Refusal, Step }
import ./ledger { Account, Entry }
import ./names { JarName }
import ./paste { Ingredient, Paste, is_fair, mass }
import ./strain { Strain, is_carried }
import ./twins { are_twins }

spec fn is_fed(before: Kitchen, step: Step, name: JarName) -> Bool {
  step == :feed(name) or (step == :pass_hour and before.jar(name).is_due())
}

// Whether a step gives a jar some flour that carries the strain, or paste from a jar that has it.
pub spec fn brings(before: Kitchen, step: Step, name: JarName, strain: Strain) -> Bool {
  is_in_flour = is_carried(strain, before.jar(name).habit.flour)
  match step {
    :feed(fed) => fed == name and is_in_flour
    :pass_hour => before.jar(name).is_due() and is_in_flour
    :pour(from, into, grams) => into == name and grams > 0 and before.hosts(from, strain)
    :split(from, into) => into == name and before.hosts(from, strain)
    else => false
  }
}

// Where a strain came from, if it's in this jar once a step has been taken. A feeding that keeps
// nothing starts afresh.
pub spec fn origin_after(before: Kitchen, step: Step, name: JarName, strain: Strain) -> Origin? {
  habit = before.jar(name).habit
  is_afresh = is_fed(before, step, name) and habit.keep == 0
  if before.hosts(name, strain) and not is_afresh { return before.origin(name, strain) }
  if step is :pour(from, _, _) | :split(from, _) {
    Origin { flour: (try before.origin(from, strain)).flour, hour: before.hour, parent: from }
  } else {
    Origin { flour: habit.flour, hour: before.hour }
  }
}

// What a jar should weigh once a step has been taken.
pub spec fn weight_after(before: Kitchen, step: Step, name: JarName) -> Int {
  (weight, habit) = (before.weight(name), before.jar(name).habit)
  once_fed = min(weight, habit.keep) + habit.flour_grams + habit.water
  match step {
    :feed(fed) if fed == name => once_fed
    :pass_hour if before.jar(name).is_due() => once_fed
    :discard(from, grams) if from == name => weight - grams
    :pour(from, _, grams) if from == name => weight - grams
    :pour(_, into, grams) if into == name => weight + grams
    :split(from, into) if from == name or into == name => mass(before.jar(from).batch.paste.half())
    :bake(from, recipe) if from == name => weight - recipe.starter
    else => weight
  }
}

// Whether a jar has been halved into twins, with nothing else touched.
pub spec fn is_split(before: Kitchen, after: Kitchen, from: JarName, into: JarName) -> Bool {
  opaque
  (was, parent) = (before.jar(from), after.jar(from))
  are_twins(parent, after.jar(into))
    and parent.batch.chemistry.gas == 0
    and parent.hours_unfed == was.hours_unfed
    and parent.next_luck is not none
    // It never leaves the jars empty, or costs more than a gram of anything.
    and mass(parent.batch.paste) > 0
    and (every item: Ingredient {
      0 <= was.batch.paste.grams(item) - 2 * parent.batch.paste.grams(item) <= 1
    })
    and every name: JarName {
      identical(after.jar(name).chart, before.jar(name).chart)
        and (name == from or name == into or identical(after.jar(name), before.jar(name)))
    }
}

// Whether a reason for refusing a step is true.
pub spec fn is_grounded(refusal: Refusal, before: Kitchen, step: Step) -> Bool {
  match (refusal, step) {
    (:too_little, :discard(from, grams)) => grams > before.weight(from)
    (:too_little, :pour(from, _, grams)) => grams > before.weight(from)
    (:too_little, :split(from, _)) => every item in Ingredient.all {
      before.jar(from).batch.paste.grams(item) < 2
    }
    (:too_little, :bake(from, recipe)) => recipe.starter > before.weight(from)
    (:too_full, :pour(_, into, grams)) => before.weight(into) + grams > capacity
    (:same_jar, :pour(from, into, _) | :split(from, into)) => from == into
    (:not_empty, :split(_, into)) => before.weight(into) > 0
    else => false
  }
}

// Whether a line has the hour, the jar, the loaf and the grams that a step asked for, and whatever
// it took from a jar was a fair scoop. A split doesn't scoop, so its every gram is spelled out.
pub spec fn is_called_for(line: Entry, before: Kitchen, step: Step) -> Bool {
  (paste, jar) = (line.paste, before.jar(line.jar))
  is_feeding = is_fed(before, step, line.jar)
  is_as_asked = match (line.movement, step) {
    (:fed, _) =>
      is_feeding and paste == Paste.mixed(jar.habit.flour, jar.habit.flour_grams, jar.habit.water)
    (:discarded, :discard(from, grams)) => line.jar == from and mass(paste) == grams
    (:discarded, :split(from, _)) => line.jar == from
      and every item: Ingredient { paste.grams(item) == jar.batch.paste.grams(item) % 2 }
    (:discarded, _) => is_feeding and mass(paste) == mass(jar.batch.paste) - jar.habit.keep
    (:poured(to), :pour(from, into, grams)) =>
      line.jar == from and to == into and mass(paste) == grams
    (:poured(to), :split(from, into)) => line.jar == from
      and to == into
      and every item: Ingredient { paste.grams(item) == jar.batch.paste.grams(item) / 2 }
    (:leavened(_), :bake(from, recipe)) => line.jar == from and mass(paste) == recipe.starter
    (:kneaded(_), :bake(from, recipe)) => line.jar == from and paste == recipe.fresh_paste()
    else => false
  }

  is_as_asked
    and line.hour == before.hour
    and (if line.movement is :leavened(loaf) | :kneaded(loaf) { loaf == before.loaves.size + 1 })
    and (line.movement is :fed | :kneaded(_)
      or step is :split(_, _)
      or is_fair(paste, jar.batch.paste))
}

pub spec fn lines_are_called_for(before: Kitchen, step: Step, after: Kitchen) -> Bool {
  opaque
  every line in after.ledger.entries {
    before.ledger.entries.has(line) or is_called_for(line, before, step)
  }
}

spec fn total(kitchen: Kitchen, account: Account) -> Paste {
  match account {
    :drawn => kitchen.drawn
    :in_jar(name) => kitchen.jar(name).batch.paste
    :discarded => kitchen.discarded
    :baked => kitchen.baked
  }
}

// Whether each total has changed by just what the new lines add up to.
pub spec fn lines_add_up(before: Kitchen, after: Kitchen) -> Bool {
  opaque
  every account: Account {
    every item: Ingredient {
      total(after, account).grams(item) - total(before, account).grams(item)
        == after.ledger.added_after(before.ledger.last_number(), account, item)
    }
  }
}

// Takes the lines after `line` back out of a total, to find what it was when that line was written.
spec fn total_at(kitchen: Kitchen, line: Int, account: Account, item: Ingredient) -> Int {
  total(kitchen, account).grams(item) - kitchen.ledger.added_after(line, account, item)
}

// Whether both kitchens give the same totals for every line that both can work back to. Unlike
// `lines_add_up`, this carries from one step to the next. A ledger can work back 100 lines.
spec fn books_agree(before: Kitchen, after: Kitchen) -> Bool {
  opaque
  every line in after.ledger.last_number() - 100..=before.ledger.last_number() {
    every account: Account {
      every item: Ingredient {
        total_at(after, line, account, item) == total_at(before, line, account, item)
      }
    }
  }
}

// The most lines that it takes to feed a jar, or to discard, pour, split or bake from it. A feeding
// takes two, for instance: one for what's discarded, and one for what's added.
pub const lines_per_chore = 2

// Whether all that moved was written down, in no more than `most_lines`. Each part of a step claims
// this, and the parts' lines add up. That count shows that the whole step's lines are all still in
// the ledger, which keeps only 100, so that `lines_add_up` can be read from them.
pub spec fn is_booked(before: Kitchen, after: Kitchen, most_lines: Int) -> Bool {
  0 <= after.ledger.last_number() - before.ledger.last_number() <= most_lines
    and after.ledger.continues(before.ledger)
    and books_agree(before, after)
}

pub proof fn booked_lines_add_up(before: Kitchen, after: Kitchen) {
  require is_booked(before, after, 100)
  claim lines_add_up(before, after)
}
